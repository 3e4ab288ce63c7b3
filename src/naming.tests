test "names are the same if they read the same, whatever spaces and hidden marks they have" {
  // Soft hyphens, direction marks and variation selectors aren't blank, but don't show either.
  var unseen: List<Text> = ["\u{ad}", "\u{200e}", "\u{202a}", "\u{2066}", "\u{fe0f}"]
  for code in 0..0x10000 {
    if Char.of(code) is some(char) and "{char}".is_blank() { unseen.push("{char}") }
  }

  for extra in unseen {
    for name in ["{extra}Café Wall", "Café {extra}Wall", "Café{extra} Wall", "Café Wall{extra}"] {
      expect read_the_same(name, "Café Wall")
    }

    expect not read_the_same("Café {extra}Wall 1", "Café {extra}Wall 2")
  }
}

// Every character that Unicode gives one of these properties.
fn all_that_are(properties: [Str]) -> List<Text> {
  var found = List<Text>()
  for property in properties {
    for range in (unicode.property_ranges(property) else never).chunks(2) {
      for code in range[0]..=range[1] { found.push("{Char.of(code) else never}") }
    }
  }

  found
}

test "no blank or control character makes a name different, wherever it's put" {
  // Unicode counts these as symbols, letters or marks, but they're drawn as nothing.
  empty_glyphs: List<Text> = [
    "\u{2800}",
    "\u{303f}",
    "\u{fffc}",
    "\u{13441}",
    "\u{13442}",
    "\u{16fe4}",
    "\u{1d159}",
  ]
  blanks = all_that_are(["White_Space", "Default_Ignorable_Code_Point", "Cc", "Cf"]) + empty_glyphs
  for blank in blanks.filter(it => it != " ") {
    for name in [
      "{blank}Café Wall",
      "Café Wall{blank}",
      "Café{blank}Wall",
      "Ca{blank}fé Wall",
      "Cafe{blank}\u{301}{blank}Wall",
    ] {
      expect read_the_same(name, "Café Wall") and read_the_same("Café Wall", name)
      expect not read_the_same(name, "Cafe Wall") and not read_the_same(name, "Café Wall 2")
    }
  }
}

test "all apostrophes are the same" {
  apostrophes = ["'", "\u{2018}", "\u{2019}", "\u{201b}", "\u{2bc}", "\u{ff07}"]
  for one in apostrophes {
    for other in apostrophes {
      expect read_the_same("O{one}Neil{other}s", "o{other}neil{one}s")
    }

    expect not read_the_same("O{one}Neil", "ONeil")
  }
}

test "an ordinary space, an accent or another alphabet's letter makes a different name" {
  for (one, other) in [("Li Na", "Lina"), ("Zoë", "Zoe"), ("\u{410}nn", "Ann")] {
    expect not read_the_same(one, other)
  }
}

test "a name is refused if it sets the direction of text, or has nothing to see" {
  // The marks and the closers can't reverse letters by themselves.
  harmless: List<Text> = ["\u{61c}", "\u{200e}", "\u{200f}", "\u{202c}", "\u{2069}"]
  for control in all_that_are(["Bidi_Control"]) {
    for name in ["{control}Ann", "A{control}nn", "Ann{control}"] {
      expect (illegibility(name) is none) == harmless.has(control)
    }
  }

  expect illegibility("\u{2800} \u{1}") == "Enter a name that can be seen."
  expect illegibility("\u{5d3}\u{5df}") is none
}
