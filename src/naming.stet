// How the names of people, places and crags are compared, and which are refused.
import calls
import unicode

// What a reader can't see mustn't tell two names apart, and pasted text often has some of it. An
// odd blank may be drawn as a gap or as nothing, so a name that has one is compared without its
// gaps.
pub fn read_the_same(one: Str, other: Str) -> Bool {
  gap = if has_odd_blank(one) or has_odd_blank(other) { "" } else { " " }
  plain(one, gap) == plain(other, gap)
}

// Whether a name that was `earlier` has come to read the same as `other`. Two that already did can
// stay so, since they may have been saved when they counted as different.
pub fn is_new_clash(earlier: Text?, name: Text, other: Text) -> Bool {
  read_the_same(name, other) and not (earlier is some(was) and read_the_same(was, other))
}

// This is narrower, and tells apart saved names that differ only in an apostrophe or an odd blank.
pub fn are_spelled_alike(one: Str, other: Str) -> Bool { spelling(one) == spelling(other) }

fn spelling(name: Str) -> Text {
  visible = unicode.split_where(name, char => unicode.is_default_ignorable(char)).join("")
  unicode.name_key(unicode.words(visible).join(" "))
}

// This isn't a `where` on the names' types, since those that are already saved have to load.
pub fn check_is_legible(name: Str, field: Str) {
  if illegibility(name) is some(reason) { fail calls.invalid(reason, field: field) }
}

pub fn illegibility(name: Str) -> Str? {
  if has_any(name, sets_direction) {
    return "That has a hidden character that changes the direction of text. Type it afresh."
  }

  if plain(name, "").is_empty() { "Enter a name that can be seen." } else { none }
}

fn plain(name: Str, gap: Str) -> Text {
  words = unicode.split_where(name, is_blank).filter(word => not word.is_empty())
  unicode.name_key(unicode.split_where(words.join(gap), is_apostrophe).join("'"))
}

fn has_odd_blank(name: Str) -> Bool { has_any(name, char => char != ' ' and is_blank(char)) }

fn has_any(name: Str, is_wanted: fn(Char) -> Bool) -> Bool {
  for char in name.chars {
    if is_wanted(char) { return true }
  }

  false
}

fn is_blank(char: Char) -> Bool {
  char.is_space()
    or unicode.is_default_ignorable(char)
    or unicode.category(char) is :control | :format
    // The braille blank, and other signs that are drawn as nothing.
    or Int(char) is 0x2800 | 0x303f | 0xfffc | 0x13441 | 0x13442 | 0x16fe4 | 0x1d159
}

fn is_apostrophe(char: Char) -> Bool { Int(char) is 0x2018 | 0x2019 | 0x201b | 0x2bc | 0xff07 }

// The overrides, and the embeddings and isolates, which can also be made to reverse letters.
fn sets_direction(char: Char) -> Bool {
  Int(char) is 0x202a | 0x202b | 0x202d | 0x202e | 0x2066..=0x2068
}

expect read_the_same(" Blue  CURTAIN ", "blue curtain")
