// Who can sign a payment to a payee, once those with an interest in it have stood aside.
import ./amounts { Span }
import ./committee { Member }
import ./groups { smallest_groups }
import ./payees { Payee }
import ./review { Band, is_worked_out }
import ./signing {
  Group, Rule, Way, has_one_among, is_among, is_seated, is_valid, none_contains_another,
}

pub spec fn stands_aside(roster: [Member], rule: Rule, payee: Payee, place: Int) -> Bool {
  0 <= place < roster.size and match rule.aside {
    :nobody => false
    :connected => payee.connections.has(roster[place].officer.id)
    :families => any member in roster {
      payee.connections.has(member.officer.id) and member.family == roster[place].family
    }
  }
}

pub spec fn all_count(roster: [Member], rule: Rule, payee: Payee, signers: [Int]) -> Bool {
  every signer in signers { not stands_aside(roster, rule, payee, signer) }
}

// The rule has a stand-in, and has groups, but standing aside takes them all away.
pub spec fn calls_for_stand_in(roster: [Member], rule: Rule, payee: Payee) -> Bool {
  rule.stand_in is not none
    and (any group: Group { is_valid(roster, rule, group) })
    and every group: Group {
      if is_valid(roster, rule, group) { not all_count(roster, rule, payee, group.signers) }
    }
}

pub spec fn fills_stand_in(roster: [Member], rule: Rule, group: Group) -> Bool {
  rule.stand_in == group.way
    and group.signers.size == group.way.seats.size
    and is_seated(roster, rule.bars_relatives, group)
}

pub spec fn is_valid_for(roster: [Member], rule: Rule, payee: Payee, group: Group) -> Bool {
  all_count(roster, rule, payee, group.signers)
    and if calls_for_stand_in(roster, rule, payee) {
      fills_stand_in(roster, rule, group)
    } else {
      is_valid(roster, rule, group)
    }
}

// This is what it means for people to be able to pay a payee.
pub spec fn can_pay(roster: [Member], rule: Rule, payee: Payee, people: [Int]) -> Bool {
  any group: Group {
    is_valid_for(roster, rule, payee, group) and is_among(group.signers, people)
  }
}

pub spec fn are_stand_ins(roster: [Member], rule: Rule, groups: [Group]) -> Bool {
  (every group in groups { fills_stand_in(roster, rule, group) })
    and (every group: Group {
      if fills_stand_in(roster, rule, group) { has_one_among(groups, group.signers) }
    })
    and none_contains_another(groups)
}

// The groups that fill the stand-in, before anyone stands aside.
pub fn stand_in_groups(roster: [Member], rule: Rule) -> List<Group> {
  claim are_stand_ins(roster, rule, result)

  way = rule.stand_in else return []
  smallest_groups(roster, Rule { ..rule, ways: [way] })
}

// What a band comes to for one payee. `aside` has places in the roster, in order, and `stand_in` is
// the band's only if it applies to this payee.
pub data Terms { span: Span, aside: List<Int>, stand_in: Way?, groups: List<Group> }

// One of the smallest groups that can pay the payee.
pub spec fn is_listed_for(roster: [Member], band: Band, payee: Payee, group: Group) -> Bool {
  rule = band.instruction.rule
  all_count(roster, rule, payee, group.signers)
    and if calls_for_stand_in(roster, rule, payee) {
      band.stand_ins.has(group)
    } else {
      band.groups.has(group)
    }
}

pub spec fn are_groups_for(roster: [Member], band: Band, payee: Payee, groups: [Group]) -> Bool {
  every group: Group {
    groups.has(group) == is_listed_for(roster, band, payee, group)
  }
}

pub spec fn are_terms(roster: [Member], band: Band, payee: Payee, terms: Terms) -> Bool {
  rule = band.instruction.rule
  terms.span == band.span
    and (every place: Int {
      terms.aside.has(place) == stands_aside(roster, rule, payee, place)
    })
    and terms.stand_in
      == (if calls_for_stand_in(roster, rule, payee) { rule.stand_in } else { none })
    and every group: Group {
      terms.groups.has(group) == is_listed_for(roster, band, payee, group)
    }
}

pub fn terms_for(roster: [Member], band: Band, payee: Payee) -> Terms {
  claim if is_worked_out(roster, band) { are_terms(roster, band, payee, result) }

  rule = band.instruction.rule
  aside = standing_aside(roster, rule, payee)
  left = groups_without(band.groups, aside)
  if left.is_empty() and not band.groups.is_empty() and rule.stand_in is some(way) {
    return Terms {
      span: band.span,
      aside,
      stand_in: way,
      groups: groups_without(band.stand_ins, aside),
    }
  }

  Terms { span: band.span, aside, stand_in: none, groups: left }
}

// What a band comes to for anyone else.
pub fn ordinary_terms(band: Band) -> Terms {
  Terms { span: band.span, aside: [], stand_in: none, groups: band.groups }
}

pub fn standing_aside(roster: [Member], rule: Rule, payee: Payee) -> List<Int> {
  claim every place: Int {
    result.has(place) == stands_aside(roster, rule, payee, place)
  }

  var found = List<Int>()
  if rule.aside == :nobody { return found }
  connected = roster.filter(member => payee.connections.has(member.officer.id))
  for place, member in roster {
    invariant every done: Int {
      found.has(done) == (done < place and stands_aside(roster, rule, payee, done))
    }

    if payee.connections.has(member.officer.id)
        or (rule.aside == :families and connected.any(it => it.family == member.family)) {
      found.push(place)
    }
  }

  found
}

fn groups_without(groups: [Group], people: [Int]) -> List<Group> {
  groups.filter(group => group.signers.all(signer => not people.has(signer)))
}

pub spec fn is_payable(roster: [Member], rule: Rule, payee: Payee) -> Bool {
  any group: Group { is_valid_for(roster, rule, payee, group) }
}

// The positions of the payees who have no group.
pub fn unpayable(roster: [Member], band: Band, payees: [Payee]) -> List<Int> {
  claim if is_worked_out(roster, band) {
    every at: Int {
      result.has(at)
        == (0 <= at < payees.size and not is_payable(roster, band.instruction.rule, payees[at]))
    }
  }

  var found = List<Int>()
  for at, payee in payees {
    terms = terms_for(roster, band, payee)
    prove if is_worked_out(roster, band) {
      terms.groups.is_empty() != is_payable(roster, band.instruction.rule, payee)
    } by {
      if is_worked_out(roster, band) {
        the_payees_groups_are_complete(roster, band, payee, terms.groups)
      }
    }

    if terms.groups.is_empty() { found.push(at) }
  }

  found
}

// Each of a payee's groups can pay them, and any group that can pay them contains one.
pub proof fn the_payees_groups_are_complete(
  roster: [Member],
  band: Band,
  payee: Payee,
  groups: [Group],
) {
  require is_worked_out(roster, band) and are_groups_for(roster, band, payee, groups)

  spec rule = band.instruction.rule
  claim every group in groups { is_valid_for(roster, rule, payee, group) }
  claim every group: Group {
    if is_valid_for(roster, rule, payee, group) { has_one_among(groups, group.signers) }
  }

  claim groups.is_empty() != is_payable(roster, rule, payee)

  prove every group: Group {
    if is_valid_for(roster, rule, payee, group) { has_one_among(groups, group.signers) }
  } by {
    listed = if calls_for_stand_in(roster, rule, payee) { band.stand_ins } else { band.groups }
    if is_valid_for(roster, rule, payee, group) {
      if listed.first_where(it => is_among(it.signers, group.signers)) is some(smallest) {
        // Nobody in the larger group stands aside, so nobody in this one does, and it's kept.
        prove all_count(roster, rule, payee, smallest.signers)
        prove groups.has(smallest)
      }
    }
  }
}

// People can pay a payee just when one of the payee's groups is among them.
pub proof fn the_payees_groups_decide(
  roster: [Member],
  band: Band,
  payee: Payee,
  groups: [Group],
  people: [Int],
) {
  require is_worked_out(roster, band) and are_groups_for(roster, band, payee, groups)
  claim every group in groups { is_valid_for(roster, band.instruction.rule, payee, group) }
  claim can_pay(roster, band.instruction.rule, payee, people) == has_one_among(groups, people)

  the_payees_groups_are_complete(roster, band, payee, groups)
}

// Each of a payee's groups would fail if any member were removed.
pub proof fn the_payees_groups_are_minimal(
  roster: [Member],
  band: Band,
  payee: Payee,
  groups: [Group],
  group: Group,
  removed: Int,
) {
  require is_worked_out(roster, band) and are_groups_for(roster, band, payee, groups)
  require groups.has(group) and group.signers.has(removed)
  claim can_pay(roster, band.instruction.rule, payee, group.signers)
  claim not can_pay(
    roster,
    band.instruction.rule,
    payee,
    group.signers.filter(signer => signer != removed),
  )

  rest = group.signers.filter(signer => signer != removed)
  the_payees_groups_decide(roster, band, payee, groups, rest)
  if groups.first_where(other => is_among(other.signers, rest)) is some(other) {
    prove is_among(other.signers, group.signers)
    prove other == group
  }
}

// Where nobody stands aside for a payee, only the ordinary ways matter.
pub proof fn the_ways_decide(roster: [Member], rule: Rule, payee: Payee) {
  require rule.aside == :nobody or payee.connections.is_empty()
  claim not calls_for_stand_in(roster, rule, payee)
  claim every group: Group { all_count(roster, rule, payee, group.signers) }
  claim every group: Group {
    is_valid_for(roster, rule, payee, group) == is_valid(roster, rule, group)
  }
}
