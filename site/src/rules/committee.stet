// The officers, and the families that their relationships join them into.
import json { Json }
import ./names { distinct, is_same_saved_name }

part committee_proof

pub const max_officers = 10

pub type Name = Text where not it.is_blank(), "can't be blank"

pub data Officer is Json { key id: Text, name: Name, island: Name, offices: List<Text> }
  where distinct(offices) == offices

pub table Kinship | label: Str {
  partner         | "spouse or partner"
  parent          | "parent"
  child           | "child"
  sibling         | "brother or sister"
  cousin          | "cousin"
  in_law          | "in-law"
  relative        | "relative"
}

pub Kinship is Json

// The officer whose id is `one` is the `kinship` of the officer whose id is `other`.
pub data Tie is Json { one: Text, kinship: Kinship, other: Text } where one != other

// Someone who was entered twice, once for each office, could sign twice. So no two officers may
// have the same name.
pub data Committee is Json { officers: List<Officer> = [], ties: List<Tie> = [] }
  where officers.size <= max_officers
    and are_different(officers)
    and ties.all(tie => has_id(officers, tie.one) and has_id(officers, tie.other))

fn has_id(officers: [Officer], id: Str) -> Bool { officers.any(officer => officer.id == id) }

fn are_different(officers: [Officer]) -> Bool {
  officers.all(one => {
    officers.count(other => one.id == other.id or is_same_saved_name(one.name, other.name)) == 1
  })
}

pub fn Committee.find(self, id: Str) -> read Officer? {
  @officers.first_where(officer => officer.id == id)
}

// Whether the officers at these two positions have a relationship written down.
pub fn Committee.are_tied(self, one: Int, other: Int) -> Bool {
  require 0 <= one < @officers.size and 0 <= other < @officers.size

  @ties.any(tie => tie.one == @officers[one].id and tie.other == @officers[other].id)
}

// A way to number the officers in which relatives always share a number.
pub spec fn Committee.keeps_ties(self, family: [Int]) -> Bool {
  family.size == @officers.size
    and every one in 0..family.size { @keeps_ties_of(one, family, family.size) }
}

pub spec fn Committee.keeps_ties_of(self, one: Int, family: [Int], up_to: Int) -> Bool {
  0 <= one < family.size == @officers.size and up_to <= family.size and every other in 0..up_to {
    if @are_tied(one, other) { family[one] == family[other] }
  }
}

// Officers share a number only if a chain of relationships leaves no choice.
pub spec fn Committee.joins_no_strangers(self, family: [Int]) -> Bool {
  family.size == @officers.size and every rival: List<Int> {
    if @keeps_ties(rival) {
      every one in 0..family.size {
        every other in 0..family.size {
          if family[one] == family[other] { rival[one] == rival[other] }
        }
      }
    }
  }
}

// Gives each officer the number of their family. A relative's relative is family too.
pub fn Committee.families(self) -> List<Int> {
  claim @keeps_ties(result) and @joins_no_strangers(result)

  var family = List.filled_by(@officers.size, at => at)
  for one in 0..@officers.size {
    for other in 0..@officers.size {
      invariant @joins_no_strangers(family) and @keeps_ties_of(one, family, other)
      invariant every done in 0..one { @keeps_ties_of(done, family, @officers.size) }

      if @are_tied(one, other) { family = merged(family, family[one], family[other]) }
    }
  }

  family
}

fn merged(family: [Int], kept: Int, dropped: Int) -> List<Int> {
  family.map(number => if number == dropped { kept } else { number })
}

// Some people, by their ids, who are set apart from everyone else.
pub spec data Side { ids: List<Text> }

pub spec fn parts_no_relatives(side: Side, ties: [Tie]) -> Bool {
  every tie in ties { side.ids.has(tie.one) == side.ids.has(tie.other) }
}

// A chain of relationships joins two people: they can't be set apart without parting relatives.
pub spec fn are_family(ties: [Tie], one: Str, other: Str) -> Bool {
  every side: Side {
    if parts_no_relatives(side, ties) { side.ids.has(one) == side.ids.has(other) }
  }
}

// An officer with the number of their family. The rules know a member by their place in the roster.
pub data Member { officer: Officer, family: Int }

pub spec fn is_roster_of(committee: Committee, roster: [Member]) -> Bool {
  roster.size == committee.officers.size
    and (every at, member in roster { member.officer == committee.officers[at] })
    and every one in roster {
      every other in roster {
        (one.family == other.family) == are_family(committee.ties, one.officer.id, other.officer.id)
      }
    }
}

pub fn Committee.roster(self) -> List<Member> {
  claim result.size == @officers.size
  claim every at, member in result {
    member.officer == @officers[at] and member.family == @families()[at]
  }

  claim is_roster_of(self, result)

  family = @families()
  prove every one in 0..family.size {
    every other in 0..family.size {
      (family[one] == family[other]) == are_family(@ties, @officers[one].id, @officers[other].id)
    }
  } by {
    numbered_alike_are_family(self, family, one, other)
    family_are_numbered_alike(self, family, one, other)
  }

  List.filled_by(@officers.size, at => Member { officer: @officers[at], family: family[at] })
}

// The places of each family's members, for the families that have more than one officer.
pub fn shared_families(roster: [Member]) -> List<List<Int>> {
  var families = Map<Int, List<Int>>()
  for place, member in roster { families.get_or_insert(member.family, []).push(place) }
  families.values().filter(places => places.size > 1)
}

// The places of the officers who live on an island.
pub fn residents(roster: [Member], island: Str) -> List<Int> {
  claim every place: Int {
    result.has(place) == (0 <= place < roster.size and roster[place].officer.island == island)
  }

  var found = List<Int>()
  for place, member in roster {
    if member.officer.island == island { found.push(place) }
  }

  found
}
