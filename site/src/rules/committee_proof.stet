part of committee

// Any side that parts no relatives gives a rival numbering: 1 for those on it, and 0 for the rest.
proof fn numbered_alike_are_family(committee: Committee, family: [Int], one: Int, other: Int) {
  require committee.joins_no_strangers(family)
  require 0 <= one < family.size and 0 <= other < family.size
  claim if family[one] == family[other] {
    are_family(committee.ties, committee.officers[one].id, committee.officers[other].id)
  }

  prove every side: Side {
    if family[one] == family[other] and parts_no_relatives(side, committee.ties) {
      side.ids.has(committee.officers[one].id) == side.ids.has(committee.officers[other].id)
    }
  } by {
    rival = committee.officers.map(officer => if side.ids.has(officer.id) { 1 } else { 0 })
    prove committee.keeps_ties(rival)
    prove rival[one] == rival[other]
  }
}

// Those who have one family's number make a side that parts no relatives.
proof fn family_are_numbered_alike(committee: Committee, family: [Int], one: Int, other: Int) {
  require committee.keeps_ties(family)
  require 0 <= one < family.size and 0 <= other < family.size
  claim if are_family(committee.ties, committee.officers[one].id, committee.officers[other].id) {
    family[one] == family[other]
  }

  officers = committee.officers
  ids_differ(committee)
  places = range_list(0, family.size).filter(at => family[at] == family[one])
  side = Side { ids: places.map(at => officers[at].id) }
  prove every at in 0..family.size { side.ids.has(officers[at].id) == (family[at] == family[one]) }
  prove every tie in committee.ties { side.ids.has(tie.one) == side.ids.has(tie.other) } by {
    if officers.find_where(it => it.id == tie.one) is some(from)
        and officers.find_where(it => it.id == tie.other) is some(to) {
      prove family[from] == family[to]
    }
  }
}

pub proof fn ids_differ(committee: Committee) {
  claim every i, one in committee.officers {
    every j, other in committee.officers { i == j or one.id != other.id }
  }
}
