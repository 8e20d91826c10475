import ./amounts { End, Limits, Start }
import ./committee { Tie }
import ./draft { Instruction }
import ./sample { sample }
import ./signing { Way }

type Small = Int where 0 <= it <= 22
type Sketches = List<(Start, Small, End, Small)> where it.size <= 5

fn with_limits(sketches: Sketches) -> Draft {
  var draft = sample()
  rule = copy draft.instructions[0].rule
  draft.instructions = List.filled_by(sketches.size, at => {
    (start, low, end, high) = sketches[at]
    Instruction { id: "{at}", limits: Limits { start, low, end, high }, rule }
  })

  draft
}

fn times_covered(draft: Draft, amount: Int) -> Int {
  draft.instructions.count(it => it.limits.span().has(amount))
}

fn expect_change(draft: Draft, repair: Repair, span: Span, change: Int) {
  var repaired = copy draft
  apply(edit repaired, repair, "new")
  for amount in 1..=25 {
    expect times_covered(repaired, amount) - times_covered(draft, amount)
      == if span.has(amount) { change } else { 0 }
  }
}

test "a repair changes the amounts at fault, and no others" (sketches: Sketches) {
  draft = with_limits(sketches)
  review = Review(draft)
  for stretch in review.stretches {
    if stretch.covered_by.is_empty() {
      for repair in for_gap(review, stretch.span) { expect_change(draft, repair, stretch.span, 1) }
    } else if stretch.covered_by.size > 1 {
      for repair in for_overlap(review, stretch) { expect_change(draft, repair, stretch.span, -1) }
    }
  }
}

test "barring relatives isn't offered when only relatives can sign" {
  var draft = sample()
  draft.committee.ties.push(Tie { one: "Morag Isbister", kinship: :cousin, other: "Erlend Tait" })
  expect for_one_family(Review(draft), 1) == [:bar_relatives(1)]
  expect for_one_family(Review(draft), 3).is_empty()
}

test "the top band can lose its limit, and a full form isn't offered another instruction" {
  var draft = with_limits([(:from, 1, :up_to, 10)])
  top = Span { first: 11, last: none }
  expect for_gap(Review(draft), top) == [:end_at(0, none), :cover(top)]
  for at in 1..max_instructions {
    draft.instructions.push(Instruction { ..draft.instructions[0], id: "{at}" })
  }

  expect not for_gap(Review(draft), top).has(:cover(top))
}

test "a band isn't offered an overlap to give up if it would be left with nothing" {
  review = Review(with_limits([(:from, 1, :no_limit, 0), (:from, 1, :up_to, 10)]))
  expect for_overlap(review, review.stretches[0]) == [:start_at(0, 11)]
}

test "barring relatives isn't offered when it would take a payee's last group" {
  var draft = sample()
  draft.instructions[1].rule.aside = :connected

  // Only the Chair and her daughter can pay the Treasurer.
  expect for_one_family(Review(draft), 1).is_empty()
  draft.instructions[1].rule.stand_in = Way { seats: [:anyone, :anyone] }
  expect for_one_family(Review(draft), 1) == [:bar_relatives(1)]
}
