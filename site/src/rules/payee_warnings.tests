import ../helpers { chair, secretary, treasurer, two_bands, with_aside }
import ./committee { Tie }
import ./draft { Draft }
import ./signing { Way }
import ./warnings { find_warnings }

const ana = 0
const bo = 1
const cal = 2

fn found(draft: Draft) -> List<Warning> { find_warnings(Review(draft)) }

test "a warning that the band has already is repeated only for those who use its stand-in" {
  expect found(with_aside([[chair]], stand_in: [secretary]))
    == [:one_person(0), :for_payees(0, :one_person, [ana])]
  expect found(with_aside([[chair], [secretary]])) == [:one_person(0)]
}

test "a payee who has no group gets no warning" {
  expect found(with_aside([[chair, secretary]])).is_empty()
}

test "a band in which nobody stands aside can be a shortcut past one in which someone does" {
  var draft = two_bands([chair], 500, [chair, secretary])
  draft.instructions[0].rule.aside = :connected
  expect found(draft).is_empty()
  draft.instructions[0].rule.stand_in = Way { seats: [:office("Committee member")] }
  expect found(draft) == [:for_payees(1, :shortcut, [ana])]
}

test "a stand-in can be a shortcut, one family, and fewer signatures than its band" {
  var draft = two_bands([chair, :anyone], 500, [chair, secretary, :anyone])
  draft.committee.ties = [Tie { one: "Bo", kinship: :cousin, other: "Dee" }]
  draft.instructions[1].rule.aside = :connected
  draft.instructions[1].rule.stand_in = Way { seats: [treasurer, :office("Committee member")] }
  expect found(draft) == [
    :for_payees(1, :shortcut, [ana, cal]),
    :for_payees(1, :one_family, [ana, cal]),
    :for_payees(1, :crossing, [ana, cal, 3]),
    :for_payees(1, :fewer_signatures, [ana, cal]),
  ]
}

test "a stand-in is compared with the band's smallest group" {
  draft =
    with_aside([[chair, secretary, :anyone], [chair, treasurer]], stand_in: [:anyone, :anyone])
  expect not found(draft).any(it => it is :for_payees(_, :fewer_signatures, _))
}

test "a payee's groups depend on a boat even where the band's don't" {
  expect found(with_aside([[treasurer], [secretary]])).last()
    == Warning.for_payees(0, :crossing, [cal])
  expect not found(with_aside([[:anyone]]))
    .any(it => it is :for_payees(_, _, named) and named.has(bo))
}
