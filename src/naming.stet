// How the names of people, places and crags are compared.
import unicode

// What a reader can't see mustn't tell two names apart, and pasted text often has some of it.
pub fn name_key(name: Str) -> Text {
  visible = unicode.split_where(name, char => unicode.is_default_ignorable(char)).join("")
  unicode.name_key(unicode.words(visible).join(" "))
}

expect name_key(" Blue  CURTAIN ") == name_key("blue curtain")
