// Which spellings are one name, and that one name is never two officers.
import ../helpers { apostrophes, hyphens, mended_sample, spaces }
import ./committee { Name }
import ./draft { Draft }
import ./mandate { finish }
import ./officers { Entry, held_offices, save_officer }
import ./review { Review }
import ./sample { sample }

test "a name that's pasted with other spaces is the same name" {
  for pasted in [
    "erlend  TAIT",
    "Erlend\tTait",
    "Erlend\u{a0}Tait",
    "\u{3000}Erlend \u{202f}Tait",
    "Erlend\u{200b} Tait",
    "Er\u{ad}lend Tait",
    "Erlend \u{200b} Tait",
  ] {
    expect is_same_name(pasted, "Erlend Tait")
  }
}

test "an accent may be typed either way, but it counts" {
  expect is_same_name("S\u{ed}le", "SI\u{301}LE")
  expect not is_same_name("S\u{ed}le", "Sile")
}

expect not is_same_name("Erlend Tait", "Erlend Tait Jr")
expect tidy("\u{a0}Erlend\u{a0} Tait\n") == "Erlend Tait"

// Otherwise an entry that the form had let in would break the rule on saved drafts.
test "names that a saved draft can't have together can't be entered together" (
  one: Text,
  other: Text,
) {
  for spelling in [copy other, " {one.upper_ascii()}\u{a0}", one.replace(" ", " \t")] {
    if is_same_saved_name(one, spelling) { expect is_same_name(one, spelling) }
  }
}

test "every letter is the same in either case" {
  for code in 0..0x20000 {
    letter = "{Char.of(code) else continue}"
    for other in [unicode.upper(letter), unicode.lower(letter)] {
      if other != letter {
        expect (letter, is_same_name(letter, other)) == (letter, true)
      }
    }
  }

  // Turkish pairs the dotted letters with each other, and the dotless ones.
  expect is_same_name("İPEK IŞIK", "ipek ışık")
}

test "nobody can be entered twice, but an officer can keep their own name" {
  var draft = sample()
  expect save_officer(edit draft, Entry {
    id: "new",
    name: "erlend tait",
    island: "Norra",
  }) fails :name_of_officer("Erlend Tait")

  save_officer(edit draft, Entry { id: "Erlend Tait", name: "Erlend Tait", island: "Haldersay" })
  expect draft.committee.officers.size == 6 and draft.committee.officers[1].island == "Haldersay"
}

test "nobody can be entered again by pasting their name with a space that doesn't break" {
  var draft = sample()
  entry = Entry { id: "new", name: "Erlend\u{a0}Tait", island: "Norra" }
  expect save_officer(edit draft, entry) fails :name_of_officer("Erlend Tait")
}

// A phone or a word processor curls an apostrophe as it's typed.
test "nobody can be entered again with a curled apostrophe" {
  var draft = sample()
  save_officer(edit draft, Entry { id: "one", name: "Sean O'Neill", island: "Norra" })
  entry = Entry { id: "other", name: "Sean O\u{2019}Neill", island: "Norra" }
  expect save_officer(edit draft, entry) fails :name_of_officer("Sean O'Neill")
}

// Each row is one thing to a reader, in the ways that keyboards and documents write it.
const letters: List<List<Text>> = [
  ["a", "A", "a\u{ad}", "\u{200e}a"],
  ["\u{101}", "a\u{304}", "\u{100}"],
  spaces,
  apostrophes,
  hyphens,
]

type Row = Int where 0 <= it <= 4
type Rows = List<Row> where it.size <= 5

fn spelled(rows: [Row], choice: Size) -> Text {
  "T{rows.map(row => "{letters[row][choice % letters[row].size]}u").join("")}"
}

test "names, islands and offices are the same just when they read the same" (
  rows: Rows,
  other_rows: Rows,
  choice: u8,
  other_choice: u8,
) {
  first = spelled(rows, choice)
  for second_rows in [copy rows, other_rows] {
    (second, reads_the_same) = (spelled(second_rows, other_choice), second_rows == rows)
    var draft = Draft.blank()
    save_officer(edit draft, Entry { id: "1", name: first, island: first, offices: [first] })
    save_officer(edit draft, Entry { id: "2", name: "Ana", island: second, offices: [second] })
    expect (draft.islands().size == 1) == reads_the_same
    expect (held_offices(draft).size == 1) == reads_the_same

    again = Entry { id: "3", name: second, island: "Norra" }
    if reads_the_same {
      expect save_officer(edit draft, again) fails :name_of_officer(_)
    } else {
      save_officer(edit draft, again)
    }
  }
}

type Piece = letter(Char) | apostrophe | hyphen

// How one hand writes a piece of a name.
data Hand { space_before: u8, shape: u8 }

fn written(piece: Piece, hand: Hand) -> Text {
  shapes: List<Text> = match piece {
    :letter(it) => ["{it}", unicode.upper("{it}"), unicode.lower("{it}")]
    :apostrophe => apostrophes
    :hyphen => hyphens
  }

  spaces[hand.space_before % spaces.size] + shapes[hand.shape % shapes.size]
}

test "one name, in any case and spacing and with any of the marks, never gives two signatures" (
  pieces: List<(Piece, Hand, Hand)>,
) {
  one = Name("T" + pieces.map(it => written(it.0, it.1)).join(""))
  other = Name("T" + pieces.map(it => written(it.0, it.2)).join(""))

  // No draft can hold such a pair.
  if is_same_saved_name(one, other) { return }
  var draft = mended_sample()
  draft.committee.officers[0].name = one
  draft.committee.officers[1].name = other
  expect finish(Review(draft)) is none
}
