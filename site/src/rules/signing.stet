// What a signing rule is, and what it means for people to satisfy one. groups.stet does the search.
import json { Json }
import ./committee { Committee, Member, Officer }

pub const max_seats = 5
pub const max_ways = 4

// One signature that a rule asks for, and who may give it.
pub type Seat = anyone | office(Text) | person(id: Text)
pub Seat is Json

// One way of signing, such as the treasurer plus any committee member.
pub data Way is Json { seats: List<Seat> } where 1 <= seats.size <= max_seats

// Who stands aside from a payment to a payee.
pub table Aside | label: Str {
  nobody        | "nobody"
  connected     | "the connected officers"
  families      | "the connected officers and their families"
}

pub Aside is Json

// Any one of the ways is enough. With `bars_relatives`, no two signers may be of one family.
// payments.stet says what `aside` and `stand_in` do, and the rest of this file leaves them out.
pub data Rule is Json {
  ways: List<Way>,
  bars_relatives: Bool,
  aside: Aside = :nobody,
  stand_in: Way? = none,
} where 1 <= ways.size <= max_ways and (aside != :nobody or stand_in is none)

pub spec fn Rule.offers(self, way: Way) -> Bool { @ways.has(way) or @stand_in == way }

// Its ways, and then any stand-in.
pub fn Rule.all_ways(self) -> List<Way> {
  claim every way: Way { result.has(way) == @offers(way) }

  if @stand_in is some(way) { @ways + [way] } else { @ways }
}

// People who sign together. `signers` has their places in the roster, in the order of the seats.
pub data Group { way: Way, signers: List<Int> }

pub fn may_fill(officer: Officer, seat: Seat) -> Bool {
  claim if seat == :anyone { result }
  claim if seat is :office(title) {
    result == any held in officer.offices { held == title }
  }

  claim if seat is :person(id) { result == (id == officer.id) }

  match seat {
    :anyone => true
    :office(title) => officer.offices.has(title)
    :person(id) => officer.id == id
  }
}

pub fn Way.names_former_officer(self, committee: Committee) -> Bool {
  claim result == any seat in @seats {
    seat is :person(id) and every officer in committee.officers { officer.id != id }
  }

  @seats.any(seat => seat is :person(id) and committee.find(id) is none)
}

// This is what it means to satisfy a rule: some of the people can fill all the seats of one way.
pub spec fn satisfies(roster: [Member], rule: Rule, people: [Int]) -> Bool {
  any group: Group {
    is_valid(roster, rule, group) and is_among(group.signers, people)
  }
}

pub spec fn is_valid(roster: [Member], rule: Rule, group: Group) -> Bool {
  rule.ways.has(group.way)
    and group.signers.size == group.way.seats.size
    and is_seated(roster, rule.bars_relatives, group)
}

// Each signer so far may fill their seat, and nobody fills two, whatever offices they hold.
pub spec fn is_seated(roster: [Member], bars_relatives: Bool, group: Group) -> Bool {
  group.signers.size <= group.way.seats.size
    and (every at, signer in group.signers {
      0 <= signer < roster.size and may_fill(roster[signer].officer, group.way.seats[at])
    })
    and every later, one in group.signers {
      every earlier in 0..later {
        one != group.signers[earlier]
          and if bars_relatives { roster[one].family != roster[group.signers[earlier]].family }
      }
    }
}

pub fn is_among(signers: [Int], people: [Int]) -> Bool {
  claim result == every signer in signers {
    any person in people { person == signer }
  }

  signers.all(signer => people.has(signer))
}

// The list is right, and it's complete.
pub spec fn are_smallest(roster: [Member], rule: Rule, groups: [Group]) -> Bool {
  (every group in groups { is_valid(roster, rule, group) })
    and (every group: Group {
      if is_valid(roster, rule, group) { has_one_among(groups, group.signers) }
    })
    and none_contains_another(groups)
}

pub fn has_one_among(groups: [Group], people: [Int]) -> Bool {
  groups.any(group => is_among(group.signers, people))
}

pub spec fn none_contains_another(groups: [Group]) -> Bool {
  every i, one in groups {
    every j, other in groups { i == j or not is_among(one.signers, other.signers) }
  }
}

// The brief's promise about each group that's listed, in its own words.
pub proof fn listed_groups_are_minimal(
  roster: [Member],
  rule: Rule,
  groups: [Group],
  group: Group,
) {
  require are_smallest(roster, rule, groups) and groups.has(group)
  claim satisfies(roster, rule, group.signers)
  claim every removed in group.signers {
    not satisfies(roster, rule, group.signers.filter(signer => signer != removed))
  }

  // A listed group among the rest would be inside this one, and so would be this one.
  prove every removed in group.signers {
    not satisfies(roster, rule, group.signers.filter(signer => signer != removed))
  } by {
    rest = group.signers.filter(signer => signer != removed)
    the_list_decides(roster, rule, groups, rest)
    if groups.first_where(other => is_among(other.signers, rest)) is some(other) {
      prove is_among(other.signers, group.signers)
    }
  }
}

// The branch needs only the list: people satisfy the rule just when a listed group is among them.
pub proof fn the_list_decides(roster: [Member], rule: Rule, groups: [Group], people: [Int]) {
  require are_smallest(roster, rule, groups)
  claim satisfies(roster, rule, people) == has_one_among(groups, people)
}

// However many offices someone holds, they can't pay alone where every way asks for two signatures.
pub proof fn nobody_signs_twice(roster: [Member], rule: Rule, person: Int) {
  require every way in rule.ways { way.seats.size >= 2 }
  claim not satisfies(roster, rule, [person, person])
}
