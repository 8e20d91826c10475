// Who can sign a payment to a payee, once those with an interest in it have stood aside.
import ./committee { Member }
import ./groups { smallest_groups }
import ./payees { Payee }
import ./review { Band, is_worked_out }
import ./signing {
  Group, Rule, has_one_among, is_among, is_seated, is_valid, none_contains_another,
}

// Stands for everyone who isn't among the draft's payees.
pub const anyone_else = Payee { id: "", name: "Anyone else", connections: [] }

pub spec fn stands_aside(roster: [Member], rule: Rule, payee: Payee, place: Int) -> Bool {
  0 <= place < roster.size and match rule.aside {
    :nobody => false
    :connected => payee.connections.has(roster[place].officer.id)
    :families => any member in roster {
      payee.connections.has(member.officer.id) and member.family == roster[place].family
    }
  }
}

pub spec fn all_count(roster: [Member], rule: Rule, payee: Payee, signers: [Int]) -> Bool {
  every signer in signers { not stands_aside(roster, rule, payee, signer) }
}

// The rule has a stand-in, and has groups, but standing aside takes them all away.
pub spec fn calls_for_stand_in(roster: [Member], rule: Rule, payee: Payee) -> Bool {
  rule.stand_in is not none
    and (any group: Group { is_valid(roster, rule, group) })
    and every group: Group {
      if is_valid(roster, rule, group) { not all_count(roster, rule, payee, group.signers) }
    }
}

pub spec fn fills_stand_in(roster: [Member], rule: Rule, group: Group) -> Bool {
  rule.stand_in == group.way
    and group.signers.size == group.way.seats.size
    and is_seated(roster, rule.bars_relatives, group)
}

pub spec fn is_valid_for(roster: [Member], rule: Rule, payee: Payee, group: Group) -> Bool {
  all_count(roster, rule, payee, group.signers)
    and if calls_for_stand_in(roster, rule, payee) {
      fills_stand_in(roster, rule, group)
    } else {
      is_valid(roster, rule, group)
    }
}

// This is what it means for people to be able to pay a payee.
pub spec fn can_pay(roster: [Member], rule: Rule, payee: Payee, people: [Int]) -> Bool {
  any group: Group {
    is_valid_for(roster, rule, payee, group) and is_among(group.signers, people)
  }
}

pub spec fn are_stand_ins(roster: [Member], rule: Rule, groups: [Group]) -> Bool {
  (every group in groups { fills_stand_in(roster, rule, group) })
    and (every group: Group {
      if fills_stand_in(roster, rule, group) { has_one_among(groups, group.signers) }
    })
    and none_contains_another(groups)
}

// The groups that fill the stand-in, before anyone stands aside.
pub fn stand_in_groups(roster: [Member], rule: Rule) -> List<Group> {
  claim are_stand_ins(roster, rule, result)

  way = rule.stand_in else return []
  smallest_groups(roster, Rule { ..rule, ways: [way] })
}

// What a band comes to for one payee. `aside` has places in the roster, in order.
pub data Terms { aside: List<Int>, uses_stand_in: Bool, groups: List<Group> }

// One of the smallest groups that can pay the payee.
pub spec fn is_listed_for(roster: [Member], band: Band, payee: Payee, group: Group) -> Bool {
  rule = band.instruction.rule
  all_count(roster, rule, payee, group.signers)
    and if calls_for_stand_in(roster, rule, payee) {
      band.stand_ins.has(group)
    } else {
      band.groups.has(group)
    }
}

pub spec fn are_terms(roster: [Member], band: Band, payee: Payee, terms: Terms) -> Bool {
  rule = band.instruction.rule
  (every place: Int {
    terms.aside.has(place) == stands_aside(roster, rule, payee, place)
  })
    and terms.uses_stand_in == calls_for_stand_in(roster, rule, payee)
    and every group: Group {
      terms.groups.has(group) == is_listed_for(roster, band, payee, group)
    }
}

pub fn terms_for(roster: [Member], band: Band, payee: Payee) -> Terms {
  claim if is_worked_out(roster, band) { are_terms(roster, band, payee, result) }

  aside = standing_aside(roster, band.instruction.rule, payee)
  left = groups_without(band.groups, aside)
  if left.is_empty() and not band.groups.is_empty() and band.instruction.rule.stand_in is not none {
    return Terms { aside, uses_stand_in: true, groups: groups_without(band.stand_ins, aside) }
  }

  Terms { aside, uses_stand_in: false, groups: left }
}

fn standing_aside(roster: [Member], rule: Rule, payee: Payee) -> List<Int> {
  claim every place: Int {
    result.has(place) == stands_aside(roster, rule, payee, place)
  }

  var found = List<Int>()
  if rule.aside == :nobody { return found }
  connected = roster.filter(member => payee.connections.has(member.officer.id))
  for place, member in roster {
    if payee.connections.has(member.officer.id)
        or (rule.aside == :families and connected.any(it => it.family == member.family)) {
      found.push(place)
    }
  }

  found
}

fn groups_without(groups: [Group], people: [Int]) -> List<Group> {
  groups.filter(group => group.signers.all(signer => not people.has(signer)))
}

pub spec fn is_payable(roster: [Member], rule: Rule, payee: Payee) -> Bool {
  any group: Group { is_valid_for(roster, rule, payee, group) }
}

// The positions of the payees who have no group.
pub fn unpayable(roster: [Member], band: Band, payees: [Payee]) -> List<Int> {
  claim if is_worked_out(roster, band) {
    every at: Int {
      result.has(at)
        == (0 <= at < payees.size and not is_payable(roster, band.instruction.rule, payees[at]))
    }
  }

  var found = List<Int>()
  for at, payee in payees {
    if terms_for(roster, band, payee).groups.is_empty() { found.push(at) }
  }

  found
}

// The band with just the groups that can pay on these terms.
pub fn under_terms(band: Band, terms: Terms) -> Band {
  Band {
    number: band.number,
    instruction: band.instruction,
    span: band.span,
    groups: terms.groups,
    stand_ins: [],
  }
}

// People can pay a payee just when one of the payee's groups is among them.
pub proof fn the_terms_decide(
  roster: [Member],
  band: Band,
  payee: Payee,
  terms: Terms,
  people: [Int],
) {
  require is_worked_out(roster, band) and are_terms(roster, band, payee, terms)
  claim every group in terms.groups { is_valid_for(roster, band.instruction.rule, payee, group) }
  claim can_pay(roster, band.instruction.rule, payee, people) == has_one_among(terms.groups, people)
}
