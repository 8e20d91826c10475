// Why some signatures aren't enough, and what would make them so. Nothing here decides a payment.
import ./committee { Member }
import ./groups { smallest_groups }
import ./signing { Group, Rule, Way }

pub type Reason =
  | relatives  // They would be enough, if relatives weren't barred.
  | two_offices(person: Int, offices: List<Text>)  // They would be, if this person counted twice.
  | short

// The people mustn't satisfy the rule.
pub fn reason_for(roster: [Member], rule: Rule, people: [Int]) -> Reason {
  present = people.map(place => roster[place])
  if rule.ways.any(way => can_fill(present, way)) { return :relatives }
  for person in people {
    for way in rule.ways {
      offices = roster[person].officer.offices.filter(title => way.seats.has(:office(title)))
      if offices.size >= 2 and can_fill(copy present + [roster[person]], way) {
        return :two_offices(person, offices)
      }
    }
  }

  :short
}

fn can_fill(present: [Member], way: Way) -> Bool {
  not smallest_groups(present, Rule { ways: [way], bars_relatives: false }).is_empty()
}

// Each of the smallest sets of people whose signatures would complete one of the groups.
pub fn completions(groups: [Group], people: [Int]) -> List<List<Int>> {
  claim every more in result {
    groups.any(group => group.signers.all(signer => people.has(signer) or more.has(signer)))
  }

  // Nobody is asked to sign again, and no group is nearer to complete.
  claim result.is_empty() == groups.is_empty()
  claim every more in result {
    (every signer in more { not people.has(signer) }) and every group in groups {
      more.size <= group.signers.count(signer => not people.has(signer))
    }
  }

  // No choice that's as short is left out.
  claim every group in groups {
    lacking = group.signers.filter(signer => not people.has(signer))
    result.has(lacking) or every more in result { more.size < lacking.size }
  }

  missing = groups.map(group => group.signers.filter(signer => not people.has(signer)))
  fewest = missing.map(more => more.size).min() else 0
  prove every at, group in groups {
    fewest <= missing[at].size
      and missing[at].size == group.signers.count(signer => not people.has(signer))
  }

  missing.filter(more => more.size == fewest)
}
