// The rule in naming.stet, with its exceptions for names that were saved under a looser one. Each
// function has one exception. `earlier` is the name that's being changed, if there is one.
import calls
import unicode
import ../share/places { Name }
import ./naming { illegibility, read_the_same }

// A saved name can be kept, legible or not. That's also why this isn't a `where` on its type.
pub fn check_is_legible_or_kept(earlier: Text?, name: Text, field: Str) {
  if earlier == name { return }
  if illegibility(name) is some(reason) { fail calls.invalid(reason, field: field) }
}

// Two names that already read the same can stay so, and be respelled.
pub fn is_new_clash(earlier: Text?, name: Text, other: Text) -> Bool {
  read_the_same(name, other) and not (earlier is some(was) and read_the_same(was, other))
}

// Two such places can't be respelled as each other, since nothing would then tell them apart.
pub fn is_new_place_clash(earlier: Text?, name: Text, other: Text) -> Bool {
  earlier != name and (is_new_clash(earlier, name, other) or were_one_name(name, other))
}

// The crag that reads the same as `typed`, if any. Two that were saved apart stay apart, so if
// several do, it's the one that's spelled most like it.
pub fn crag_meant(crags: [Name], typed: Name) -> Name? {
  if crags.has(typed) { return typed }
  alike = crags.filter(it => read_the_same(it, typed))
  alike.first_where(it => were_one_name(it, typed)) else alike.first()
}

// The looser rule, under which an apostrophe or an odd blank could tell two names apart.
fn were_one_name(one: Str, other: Str) -> Bool { former_key(one) == former_key(other) }

fn former_key(name: Str) -> Text {
  visible = unicode.split_where(name, char => unicode.is_default_ignorable(char)).join("")
  unicode.name_key(unicode.words(visible).join(" "))
}
