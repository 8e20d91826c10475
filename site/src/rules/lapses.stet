// Who stops standing aside, and for whom, when an officer is removed.
import ./committee { Member }
import ./payees { Payee }
import ./payments { standing_aside, stands_aside }
import ./review { Review }
import ./signing { Rule }

// Officers and payees, by their positions in the review from before the removal. So the officer who
// was removed can be among the payees.
pub data Lapse { officers: List<Int>, payees: List<Int> }

// The officer is among those who are `left`, and stood aside for the payee under an instruction
// where they no longer do.
pub spec fn has_lapsed(before: Review, left: [Member], place: Int, payee: Payee) -> Bool {
  any it in before.draft.instructions {
    stands_aside(before.roster, it.rule, payee, place) and any now, member in left {
      member.officer.id == before.roster[place].officer.id
        and not stands_aside(left, it.rule, payee, now)
    }
  }
}

// `left` is the roster after the removal.
pub fn find_lapse(before: Review, left: [Member]) -> Lapse {
  claim every place: Int {
    result.officers.has(place)
      == any payee in before.payees { has_lapsed(before, left, place, payee) }
  }

  claim every at: Int {
    result.payees.has(at)
      == (0 <= at < before.payees.size and any place in 0..before.roster.size {
        has_lapsed(before, left, place, before.payees[at])
      })
  }

  var found = Lapse { officers: [], payees: [] }
  for place in 0..before.roster.size {
    if before.payees.any(payee => lapses(before, left, place, payee)) { found.officers.push(place) }
  }

  for at, payee in before.payees {
    if found.officers.any(place => lapses(before, left, place, payee)) { found.payees.push(at) }
  }

  found
}

fn lapses(before: Review, left: [Member], place: Int, payee: Payee) -> Bool {
  claim result == has_lapsed(before, left, place, payee)

  for it in before.draft.instructions {
    if standing_aside(before.roster, it.rule, payee).has(place)
        and signature_counts(left, it.rule, payee, before.officer(place).id) {
      return true
    }
  }

  false
}

fn signature_counts(roster: [Member], rule: Rule, payee: Payee, id: Str) -> Bool {
  claim result == any place, member in roster {
    member.officer.id == id and not stands_aside(roster, rule, payee, place)
  }

  aside = standing_aside(roster, rule, payee)
  for place, member in roster {
    if member.officer.id == id and not aside.has(place) { return true }
  }

  false
}
