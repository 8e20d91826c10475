import ../helpers { chair, mended_sample, sea_spray, secretary, treasurer, with_aside }
import ./draft { Draft }
import ./sample { sample }
import ./signing { Seat, Way }

fn outline(draft: Draft, band: Int) -> List<(Int, List<Int>, Bool)> {
  review = Review(draft)
  worked_examples(review, review.bands[band])
    .map(it => (it.amount, it.people, it.verdict is :pay(_, _)))
}

test "a band's examples try both its ends, and each way to be refused" {
  var draft = mended_sample()
  draft.instructions[1].rule.bars_relatives = true
  expect outline(draft, 1) == [
    (501, [1, 0], true),
    (5000, [1, 5], true),
    (501, [1], false),
    (2700, [1, 3], false),
    (2700, [0, 2], false),
  ]
}

test "where anyone may sign alone, the refusal has no signature" {
  var draft = sample()
  draft.instructions[0].rule.ways = [Way { seats: [:anyone] }]
  expect outline(draft, 0) == [(1, [0], true), (499, [5], true), (250, [], false)]
}

type Pick = Int where 0 <= it <= 4
type Picks = List<Pick> where 1 <= it.size <= 4
type Top = Int where 502 <= it <= 4999

const seats: List<Seat> = [
  :anyone, :office("Chair"), :office("Treasurer"), :office("Committee member"),
  :person("Priya Nair"),
]

test "any band that can be signed has examples of both answers" (
  one: Picks,
  other: Picks,
  bars_relatives: Bool,
  top: Top,
) {
  var draft = sample()
  draft.instructions[1].limits.high = top
  ways = [one, other].map(picks => Way { seats: picks.map(pick => seats[pick]) })
  draft.instructions[1].rule = Rule { ways, bars_relatives }
  review = Review(draft)
  if review.bands[1].groups.is_empty() { return }

  examples = worked_examples(review, review.bands[1])
  expect examples.all(it => 501 <= it.amount <= top)
  expect examples.any(it => it.verdict is :pay(1, _))
    and examples.any(it => it.verdict is :refuse(1))
}

fn naming_payees(draft: Draft) -> List<(Text, List<Int>, Bool)> {
  review = Review(draft)
  worked_examples(review, review.bands[0])
    .filter(it => it.payee != anyone_else)
    .map(it => (Text(it.payee.name), it.people, it.verdict is :pay(_, _)))
}

test "a payee's examples are a group that's refused, and one that's paid" {
  expect naming_payees(with_aside([[treasurer], [secretary]]))
    == [("Bo", [1], false), ("Bo", [2], true)]
  expect naming_payees(with_aside([[treasurer]], aside: :nobody)).is_empty()
}

test "the paid example shows the stand-in, even if an earlier payee can do without it" {
  draft = with_aside([[secretary, :anyone]], stand_in: [chair, treasurer])
  expect naming_payees(draft) == [("Cal", [2, 0], false), ("Cal", [0, 1], true)]
}

test "a group that the stand-in accepts isn't shown as the refusal" {
  expect naming_payees(with_aside([[chair, treasurer]], stand_in: [:anyone]))
    == [("Ana", [1], true)]
  var draft = with_aside([[chair, treasurer]], stand_in: [:anyone])
  draft.payees = [sea_spray(["Ana", "Bo"])]
  expect naming_payees(draft) == [("Sea Spray", [0, 1], false), ("Ana", [1], true)]
}
