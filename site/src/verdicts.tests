import ./rules/draft { Draft }
import ./rules/sample { sample }
import ./rules/signing { Seat, Way }

const morag = 0   // The Chair, and on the committee.
const erlend = 1  // The Treasurer, and on the committee.
const inga = 2
const priya = 4

fn answer(draft: Draft, amount: Int, people: [Int]) -> Text {
  review = Review(draft)
  verdict = review.decide(amount, people)
  "{heading(verdict)}: {explain(review, verdict, people)}"
}

// The answer for 900, if this is the only way to sign for it.
fn answer_under(seats: List<Seat>, people: [Int]) -> Text {
  var draft = sample()
  draft.instructions[1].rule.ways = [Way { seats }]
  answer(draft, 900, people)
}

test "a gap and an overlap each get their own answer" {
  var draft = sample()
  expect answer(draft, 500, [erlend]) == "The branch can't tell: No instruction covers this amount."
  draft.instructions[0].limits.high = 600
  expect answer(draft, 550, [erlend])
    == "The branch can't tell: More than one instruction covers this amount."
}

test "an acceptance says in what capacity each person signed" {
  expect answer_under([:anyone, :person("Priya Nair"), :office("Chair")], [morag, inga, priya])
    == "Pay: Signed by Inga Isbister as an officer, Priya Nair by name and Morag Isbister as Chair."
}

test "a refusal gives one choice of signers as an example, if there are others" {
  expect answer(sample(), 9000, [erlend])
    == "Refuse: It needs at least two more, such as Morag Isbister and Magnus Tait."
}

test "a refusal names everyone whose signature would be enough" {
  expect answer_under([:anyone, :anyone], [inga])
    == "Refuse: It also needs Morag Isbister, Erlend Tait, Magnus Tait, Priya Nair or Callum Reid."
}

test "a second office is blamed only if the way asks for both" {
  expect answer_under([:office("Chair"), :anyone], [morag]).starts_with("Refuse: It also needs")
  expect answer_under([:office("Chair"), :office("Committee member")], [morag])
    .starts_with("Refuse: Morag Isbister is Chair and Committee member, but counts once.")
}

test "nobody is sent for more signatures when no group can sign" {
  expect answer_under([:office("Auditor")], [morag])
    == "Refuse: No group of officers can sign for this amount."
}
