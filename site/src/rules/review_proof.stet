part of review

// Any group that fills a way or the stand-in in one spelling fills it in the other.
proof fn each_group_has_its_like(one: Review, other: Review, at: Int) {
  require are_alike(one.draft, other.draft) and 0 <= at < one.bands.size

  spec (rule, other_rule) = (one.bands[at].instruction.rule, other.bands[at].instruction.rule)
  claim every group: Group {
    if is_valid(one.roster, rule, group) {
      any like: Group {
        like.signers == group.signers and is_valid(other.roster, other_rule, like)
      }
    }
  }

  claim every group: Group {
    if fills_stand_in(one.roster, rule, group) {
      any like: Group {
        like.signers == group.signers and fills_stand_in(other.roster, other_rule, like)
      }
    }
  }

  prove rules_are_alike(rule, other_rule)
  prove every officer in other.draft.committee.officers { is_exact_in(officer, other_rule) }
  prove every group: Group {
    if is_valid(one.roster, rule, group) {
      any like: Group {
        like.signers == group.signers and is_valid(other.roster, other_rule, like)
      }
    }
  } by {
    if is_valid(one.roster, rule, group) and rule.ways.find(group.way) is some(way) {
      is_seated_alike(one, other, rule.bars_relatives, group, other_rule.ways[way])
      prove is_valid(other.roster, other_rule, Group { ..group, way: other_rule.ways[way] })
    }
  }

  prove every group: Group {
    if fills_stand_in(one.roster, rule, group) {
      any like: Group {
        like.signers == group.signers and fills_stand_in(other.roster, other_rule, like)
      }
    }
  } by {
    if fills_stand_in(one.roster, rule, group) and other_rule.stand_in is some(way) {
      is_seated_alike(one, other, rule.bars_relatives, group, way)
      prove fills_stand_in(other.roster, other_rule, Group { ..group, way })
    }
  }
}

proof fn is_seated_alike(one: Review, other: Review, bars_relatives: Bool, group: Group, way: Way) {
  require are_alike(one.draft, other.draft) and ways_are_alike(group.way, way)
  require every officer in other.draft.committee.officers { is_exact_in_way(officer, way) }
  require is_seated(one.roster, bars_relatives, group)
  claim is_seated(other.roster, bars_relatives, Group { ..group, way })

  prove every seat, signer in group.signers {
    may_fill(other.roster[signer].officer, way.seats[seat])
  } by {
    fills_the_same_seat(
      one.roster[signer].officer,
      other.roster[signer].officer,
      group.way,
      way,
      seat,
    )
  }

  families_are_the_same(one, other)
}

proof fn fills_the_same_seat(one: Officer, other: Officer, way: Way, other_way: Way, seat: Int) {
  require officers_are_alike(one, other) and ways_are_alike(way, other_way)
  require is_exact_in_way(other, other_way)
  require 0 <= seat < way.seats.size and may_fill(one, way.seats[seat])
  claim may_fill(other, other_way.seats[seat])
}

proof fn likeness_is_mutual(one: Draft, other: Draft) {
  require are_alike(one, other)
  claim are_alike(other, one)
}

proof fn the_same_stand_aside(one: Review, other: Review, at: Int, payee: Payee) {
  require are_alike(one.draft, other.draft) and 0 <= at < one.bands.size

  spec (rule, other_rule) = (one.bands[at].instruction.rule, other.bands[at].instruction.rule)
  claim every group: Group {
    all_count(one.roster, rule, payee, group.signers)
      == all_count(other.roster, other_rule, payee, group.signers)
  }

  families_are_the_same(one, other)
  prove every place in 0..one.roster.size {
    one.roster[place].officer.id == other.roster[place].officer.id
  }

  prove every place: Int {
    stands_aside(one.roster, rule, payee, place)
      == stands_aside(other.roster, other_rule, payee, place)
  }
}

proof fn families_are_the_same(one: Review, other: Review) {
  require are_alike(one.draft, other.draft)
  claim every a in 0..one.roster.size {
    every b in 0..one.roster.size {
      (one.roster[a].family == one.roster[b].family)
        == (other.roster[a].family == other.roster[b].family)
    }
  }
}
