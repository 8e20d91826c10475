test "a name that's pasted with other spaces is the same name" {
  for pasted in [
    "erlend  TAIT",
    "Erlend\tTait",
    "Erlend\u{a0}Tait",
    "\u{3000}Erlend \u{202f}Tait",
    "Erlend\u{200b} Tait",
    "Er\u{ad}lend Tait",
    "Erlend \u{200b} Tait",
  ] {
    expect is_same_name(pasted, "Erlend Tait")
  }
}

test "an accent may be typed either way, but it counts" {
  expect is_same_name("S\u{ed}le", "SI\u{301}LE")
  expect not is_same_name("S\u{ed}le", "Sile")
}

expect not is_same_name("Erlend Tait", "Erlend Tait Jr")
expect tidy("\u{a0}Erlend\u{a0} Tait\n") == "Erlend Tait"

// Otherwise an entry that the form had let in would break the rule on saved drafts.
test "names that a saved draft can't have together can't be entered together" (
  one: Text,
  other: Text,
) {
  for spelling in [copy other, " {one.upper_ascii()}\u{a0}", one.replace(" ", " \t")] {
    if is_same_saved_name(one, spelling) { expect is_same_name(one, spelling) }
  }
}

test "every letter is the same in either case" {
  for code in 0..0x20000 {
    letter = "{Char.of(code) else continue}"
    for other in [unicode.upper(letter), unicode.lower(letter)] {
      if other != letter {
        expect (letter, is_same_name(letter, other)) == (letter, true)
      }
    }
  }

  // Turkish pairs the dotted letters with each other, and the dotless ones.
  expect is_same_name("İPEK IŞIK", "ipek ışık")
}
