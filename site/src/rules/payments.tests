import json
import ../helpers { chair, sea_spray, secretary, treasurer, with_aside }
import ./committee { Tie }
import ./draft { Draft }
import ./review { Review }

const ana = 0
const bo = 1
const cal = 2
const dee = 3

fn groups_for(draft: Draft, payee: Int) -> List<List<Int>> {
  review = Review(draft)
  terms_for(review.roster, review.bands[0], review.payees[payee]).groups.map(it => it.signers)
}

fn is_paid(draft: Draft, people: [Int], payee: Int) -> Bool {
  review = Review(draft)
  review.decide(100, people, payee: review.payees[payee]) is :pay(_, _)
}

test "a signature that stands aside counts for nothing, and spoils nothing" {
  var draft = with_aside([[:anyone, :anyone]])
  draft.committee.ties = [Tie { one: "Bo", kinship: :sibling, other: "Cal" }]
  expect not is_paid(draft, [ana, bo], bo)
  expect is_paid(draft, [ana, bo, dee], bo) and is_paid(draft, [ana, cal], bo)
  draft.instructions[0].rule.aside = :families
  expect groups_for(draft, bo) == [[ana, dee]] and groups_for(draft, cal) == [[ana, dee]]
  expect Review(draft).decide(100, [ana, bo]) is :pay(_, _)
  draft.instructions[0].rule.aside = :nobody
  expect is_paid(draft, [ana, bo], bo)
}

test "a connection makes nobody family" {
  var draft = with_aside([[:anyone, :anyone]], aside: :families)
  draft.instructions[0].rule.bars_relatives = true
  draft.payees = [sea_spray(["Ana", "Dee"])]
  expect groups_for(draft, 4) == [[bo, cal]]
  expect is_paid(draft, [ana, dee], bo) and is_paid(draft, [dee, cal], ana)
}

test "the stand-in is only for a payee who has lost every group" {
  draft = with_aside([[chair, treasurer]], stand_in: [:anyone, :anyone])
  expect groups_for(draft, ana) == [[bo, cal], [bo, dee], [cal, dee]]
  expect groups_for(draft, bo) == [[ana, cal], [ana, dee], [cal, dee]]
  expect groups_for(draft, dee) == [[ana, bo]]
  expect Review(draft).decide(100, [cal, dee]) is :refuse(0)
}

test "barred relatives can't stand in together" {
  var draft = with_aside([[chair, treasurer]], stand_in: [:anyone, :anyone])
  draft.committee.ties = [Tie { one: "Cal", kinship: :cousin, other: "Dee" }]
  draft.instructions[0].rule.bars_relatives = true
  expect groups_for(draft, ana) == [[bo, cal], [bo, dee]]
}

test "a stand-in doesn't rescue a band that nobody can sign" {
  expect groups_for(with_aside([[:office("Auditor")]], stand_in: [secretary]), ana).is_empty()
}

test "a stand-in's office is the same in any spelling" {
  draft = with_aside([[chair]], stand_in: [:office("SECRETARY")])
  expect groups_for(draft, ana) == [[cal]]
  expect Review(draft).draft == with_aside([[chair]], stand_in: [secretary])
}

test "a saved stand-in isn't read if nobody stands aside" {
  draft = with_aside([[chair]], stand_in: [secretary])
  expect json.try_decode<Draft>(json.encode(draft)) == draft
  expect json.try_decode<Draft>(json.encode(draft).replace("connected", "nobody")) is none
}
