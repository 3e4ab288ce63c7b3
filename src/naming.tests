test "names are the same if they read the same, whatever spaces and hidden marks they have" {
  // Soft hyphens, direction marks and variation selectors aren't blank, but don't show either.
  var unseen: List<Text> = ["\u{ad}", "\u{200e}", "\u{202a}", "\u{2066}", "\u{fe0f}"]
  for code in 0..0x10000 {
    if Char.of(code) is some(char) and "{char}".is_blank() { unseen.push("{char}") }
  }

  for extra in unseen {
    for name in ["{extra}Café Wall", "Café {extra}Wall", "Café{extra} Wall", "Café Wall{extra}"] {
      expect name_key(name) == name_key("Café Wall")
    }

    expect name_key("Café {extra}Wall 1") != name_key("Café {extra}Wall 2")
  }
}
