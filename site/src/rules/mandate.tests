import ../helpers { mended_sample }
import ./draft { Draft }
import ./sample { sample }
import ./signing { Way }

test "one missing amount is enough to stop the mandate" {
  expect find_blockers(Review(sample())) == [:gap(Span { first: 500, last: 500 })]
  expect finish(Review(sample())) is none
  expect finish(Review(mended_sample())) is not none
}

test "a blank form lacks a name, and covers nothing" {
  expect find_blockers(Review(Draft.blank())) == [:gap(Span { first: 1, last: none }), :no_name]
}

test "one shared amount is enough to stop the mandate" {
  var draft = mended_sample()
  draft.instructions[2].limits.start = :from
  expect find_blockers(Review(draft))
    == [:overlap(Stretch { span: Span { first: 5000, last: 5000 }, covered_by: [1, 2] })]
}

test "a band that needs the same person twice can't be signed" {
  var draft = mended_sample()
  draft.instructions[3].rule.ways[0] = Way { seats: [:office("Chair"), :person("Morag Isbister")] }
  expect find_blockers(Review(draft)) == [:unsignable(3)]
}

test "an instruction whose limits are backward covers nothing" {
  var draft = mended_sample()
  draft.instructions[1].limits.high = 400
  expect find_blockers(Review(draft)) == [:gap(Span { first: 501, last: 5000 }), :backward(1)]
}

test "the mandate's bands are in order, however they were entered" {
  var draft = mended_sample()
  draft.instructions.reverse()
  mandate = finish(Review(draft)) else panic("the draft is complete")
  expect mandate.bands().map(band => band.number) == [4, 3, 2, 1]
}

test "an instruction that names someone who has gone is one thing to mend" {
  var draft = mended_sample()
  draft.instructions[0].rule.ways.push(Way { seats: [:person("Ana"), :person("Bo")] })
  draft.instructions[0].rule.ways.push(Way { seats: [:office("Auditor"), :person("Ana")] })
  draft.instructions[3].rule.ways[0].seats[0] = :person("Ana")
  expect find_blockers(Review(draft)) == [:former_officer(0), :unsignable(3)]
}
