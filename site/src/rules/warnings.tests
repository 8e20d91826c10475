import ./committee { Committee, Officer, Tie }
import ./draft { Draft }
import ./sample { sample }
import ./signing { Seat, Way }

fn with_ways(take draft: Draft, band: Int, ways: List<List<Seat>>) -> Draft {
  draft.instructions[band].rule.ways = ways.map(seats => Way { seats })
  draft
}

fn shortcuts(draft: Draft) -> List<Warning> {
  find_warnings(Review(draft)).filter(warning => warning is :shortcut(_, _))
}

test "the sample has a family pair, a shortcut and a crossing" {
  expect find_warnings(Review(sample())) == [:one_family(1), :shortcut(3, 2), :crossing(3)]
}

test "a shortcut goes by the amounts, and not by the order of entry" {
  var draft = sample()
  draft.instructions.reverse()
  expect shortcuts(draft) == [:shortcut(0, 1)]
}

test "a shortcut names the strictest band that it gets past, even if that isn't the next" {
  three = with_ways(sample(), 1, [[:anyone, :anyone, :anyone]])
  two = with_ways(three, 2, [[:anyone, :anyone]])
  expect shortcuts(with_ways(two, 3, [[:office("Treasurer")]])).last() == Warning.shortcut(3, 1)
}

test "a pair who can pay more but not less is a shortcut, though both bands take two" {
  draft = with_ways(sample(), 2, [[:office("Treasurer"), :office("Secretary")]])
  expect shortcuts(draft).first() == Warning.shortcut(2, 1)
}

test "a band that nobody can sign isn't bypassed" {
  expect shortcuts(with_ways(sample(), 2, [[:office("Auditor")]])).is_empty()
}

test "a group is one family only if all its members are" {
  var draft = sample()
  review = Review(draft)
  expect family_groups(review.roster, review.bands[0].groups).is_empty()
  expect family_groups(review.roster, review.bands[1].groups).map(it => it.signers)
    == [[1, 3], [0, 2]]
  expect family_groups(review.roster, review.bands[2].groups).is_empty()

  draft.committee.ties.push(Tie { one: "Priya Nair", kinship: :partner, other: "Magnus Tait" })
  joined = Review(draft)
  expect family_groups(joined.roster, joined.bands[2].groups).map(it => it.signers) == [[1, 3, 4]]
}

test "a crossing depends on which island is home" {
  var draft = sample()
  draft.details.home_island = "Norra"
  expect find_warnings(Review(draft)).filter(it => it is :crossing(_))
    == [:crossing(2), :crossing(3)]
}

test "a way that asks for a vacant office is idle" {
  draft = with_ways(sample(), 0, [[:office("Secretary")], [:office("Auditor")]])
  expect find_warnings(Review(draft)).first() == Warning.idle_way(0, 1)
}

test "a way that only relatives could fill is idle once they're barred" {
  var draft = sample()
  expect not find_warnings(Review(draft)).any(it => it is :idle_way(_, _))
  draft.instructions[1].rule.bars_relatives = true
  expect find_warnings(Review(draft)).filter(it => it is :idle_way(_, _)) == [:idle_way(1, 1)]
}

test "among 252 groups, one family's is noticed, and none is imagined" {
  var draft = with_ways(sample(), 0, [List.filled(5, Seat.anyone)])
  draft.instructions.truncate(1)
  draft.committee = Committee {
    officers: List.filled_by(10, at => Officer {
      id: "{at}",
      name: "Officer {at}",
      island: "Haldersay",
      offices: [],
    }),
  }

  for at in 5..9 {
    expect find_warnings(Review(draft)).is_empty()
    draft.committee.ties.push(Tie { one: "{at}", kinship: :cousin, other: "9" })
  }

  expect find_warnings(Review(draft)) == [:one_family(0)]
}

test "with no home island named, it's the first officer's" {
  var draft = sample()
  draft.details.home_island = ""
  draft.committee.officers.reverse()
  expect draft.home_island() == "Selkie Holm"
  expect find_warnings(Review(draft)).count(it => it is :crossing(_)) == 4
}
