import unicode
import ../helpers { mended_sample }
import ./committee { Name }
import ./draft { Draft }
import ./names { is_same_saved_name }
import ./sample { sample }
import ./signing { Way }

test "one missing amount is enough to stop the mandate" {
  expect find_blockers(Review(sample())) == [:gap(Span { first: 500, last: 500 })]
  expect finish(Review(sample())) is none
  expect finish(Review(mended_sample())) is not none
}

test "a blank form lacks a name, and covers nothing" {
  expect find_blockers(Review(Draft.blank())) == [:gap(Span { first: 1, last: none }), :no_name]
}

test "one shared amount is enough to stop the mandate" {
  var draft = mended_sample()
  draft.instructions[2].limits.start = :from
  expect find_blockers(Review(draft))
    == [:overlap(Stretch { span: Span { first: 5000, last: 5000 }, covered_by: [1, 2] })]
}

test "a band that needs the same person twice can't be signed" {
  var draft = mended_sample()
  draft.instructions[3].rule.ways[0] = Way { seats: [:office("Chair"), :person("Morag Isbister")] }
  expect find_blockers(Review(draft)) == [:unsignable(3)]
}

test "an instruction whose limits are backward covers nothing" {
  var draft = mended_sample()
  draft.instructions[1].limits.high = 400
  expect find_blockers(Review(draft)) == [:gap(Span { first: 501, last: 5000 }), :backward(1)]
}

test "the mandate's bands are in order, however they were entered" {
  var draft = mended_sample()
  draft.instructions.reverse()
  mandate = finish(Review(draft)) else panic("the draft is complete")
  expect mandate.bands().map(band => band.number) == [4, 3, 2, 1]
}

test "an instruction that names someone who has gone is one thing to mend" {
  var draft = mended_sample()
  draft.instructions[0].rule.ways.push(Way { seats: [:person("Ana"), :person("Bo")] })
  draft.instructions[0].rule.ways.push(Way { seats: [:office("Auditor"), :person("Ana")] })
  draft.instructions[3].rule.ways[0].seats[0] = :person("Ana")
  expect find_blockers(Review(draft)) == [:former_officer(0), :unsignable(3)]
}

// The marks are those that README.md lists.
const apostrophes = "'\u{2018}\u{2019}\u{201b}\u{2bb}\u{2bc}\u{2bd}\u{2be}\u{2bf}\u{2b9}`\u{b4}\u{2032}\u{a78c}\u{ff07}"
const hyphens = "-\u{2010}\u{2011}\u{2012}\u{2013}\u{2014}\u{2212}"
const spaces: List<Text> = ["", " ", "  ", "\t", "\u{a0}", "\u{2009}", "\u{202f}", "\u{3000}"]

type Piece = letter(Char) | apostrophe | hyphen

// How one hand writes a piece of a name.
data Hand { space_before: u8, shape: u8 }

fn written(piece: Piece, hand: Hand) -> Text {
  shapes: List<Text> = match piece {
    :letter(it) => ["{it}", unicode.upper("{it}"), unicode.lower("{it}")]
    :apostrophe => unicode.graphemes(apostrophes).list().map(mark => Text(mark))
    :hyphen => unicode.graphemes(hyphens).list().map(mark => Text(mark))
  }

  spaces[hand.space_before % spaces.size] + shapes[hand.shape % shapes.size]
}

test "one name, in any case and spacing and with any of the marks, never gives two signatures" (
  pieces: List<(Piece, Hand, Hand)>,
) {
  one = Name("T" + pieces.map(it => written(it.0, it.1)).join(""))
  other = Name("T" + pieces.map(it => written(it.0, it.2)).join(""))

  // No draft can hold such a pair.
  if is_same_saved_name(one, other) { return }
  var draft = mended_sample()
  draft.committee.officers[0].name = one
  draft.committee.officers[1].name = other
  expect finish(Review(draft)) is none
}
