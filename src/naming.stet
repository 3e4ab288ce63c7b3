// The rule for the names of people, places and crags: a name has to be legible, and two that read
// the same are one name. saved_names.stet has the exceptions for names that are already saved.
import unicode

// What a reader can't see mustn't tell two names apart, and pasted text often has some of it. An
// odd blank may be drawn as a gap or as nothing, so a name that has one is compared without its
// gaps.
pub fn read_the_same(one: Str, other: Str) -> Bool {
  gap = if has_odd_blank(one) or has_odd_blank(other) { "" } else { " " }
  plain(one, gap) == plain(other, gap)
}

// Why the name can't be read for what it is, or none if it can.
pub fn illegibility(name: Str) -> Str? {
  if has_any(name, sets_direction) {
    return "That has a hidden character that changes the direction of text. Type it afresh."
  }

  if plain(name, "").is_empty() { "Enter a name that can be seen." } else { none }
}

// The name without case, with one kind of apostrophe, and with `gap` between its words.
fn plain(name: Str, gap: Str) -> Text {
  words = unicode.split_where(name, is_blank).filter(word => not word.is_empty())
  unicode.name_key(unicode.split_where(words.join(gap), is_apostrophe).join("'"))
}

// ## Characters

fn has_odd_blank(name: Str) -> Bool { has_any(name, char => char != ' ' and is_blank(char)) }

fn has_any(name: Str, is_wanted: fn(Char) -> Bool) -> Bool {
  for char in name.chars {
    if is_wanted(char) { return true }
  }

  false
}

fn is_blank(char: Char) -> Bool {
  char.is_space()
    or unicode.is_default_ignorable(char)
    or unicode.category(char) is :control | :format
    or is_drawn_as_nothing(char)
}

// Unicode counts these as symbols, letters or marks.
table is_drawn_as_nothing(char: Char) -> Bool {
  '\u{2800}'  => true  // braille pattern blank
  '\u{303f}'  => true  // ideographic half fill space
  '\u{fffc}'  => true  // object replacement character
  '\u{13441}' => true  // Egyptian hieroglyph full blank
  '\u{13442}' => true  // Egyptian hieroglyph half blank
  '\u{16fe4}' => true  // Khitan small script filler
  '\u{1d159}' => true  // musical symbol null notehead
  else        => false
}

// These all count as the straight one that a keyboard has.
table is_apostrophe(char: Char) -> Bool {
  '\u{2018}' => true  // left single quotation mark
  '\u{2019}' => true  // right single quotation mark, which phones type
  '\u{201b}' => true  // single high-reversed-9 quotation mark
  '\u{2bc}'  => true  // modifier letter apostrophe
  '\u{ff07}' => true  // fullwidth apostrophe
  else       => false
}

// The embeddings and isolates can be made to reverse letters, as the overrides do.
table sets_direction(char: Char) -> Bool {
  '\u{202a}' => true  // left-to-right embedding
  '\u{202b}' => true  // right-to-left embedding
  '\u{202d}' => true  // left-to-right override
  '\u{202e}' => true  // right-to-left override
  '\u{2066}' => true  // left-to-right isolate
  '\u{2067}' => true  // right-to-left isolate
  '\u{2068}' => true  // first strong isolate
  else       => false
}

expect read_the_same(" Blue  CURTAIN ", "blue curtain")
