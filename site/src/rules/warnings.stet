// What a committee may not have meant, though a bank could act on it.
import ./committee { Member }
import ./groups { smallest_groups }
import ./review { Band, Review, is_worked_out }
import ./signing { Group, Rule, has_one_among, satisfies, the_list_decides }

// A band is given by its position in the review.
pub type Warning =
  | shortcut(band: Int, lower: Int)  // Some people can pay this much, but can't pay less.
  | one_family(band: Int)
  | crossing(band: Int)            // The officers on the home island can't sign by themselves.
  | idle_way(band: Int, way: Int)  // The band can be signed, but never in this way.

// A band that covers nothing, or that nobody can sign, has a worse fault already.
pub fn find_warnings(review: Review) -> List<Warning> {
  claim every band in review.bands {
    if is_usable(band) { warns_of(review, band, result) }
  }

  var found = List<Warning>()
  for at, band in review.bands {
    invariant every done in review.bands[..at] {
      if is_usable(done) { warns_of(review, done, found) }
    }

    if is_usable(band) { found.append(warnings_about(review, band)) }
  }

  found
}

// None of the three things that the brief asks about goes unmentioned.
spec fn warns_of(review: Review, band: Band, found: [Warning]) -> Bool {
  at = band.number - 1
  (if bypassed_band(review.bands, band) is some(lower) { found.has(:shortcut(at, lower)) })
    and (if not family_groups(review.roster, band).is_empty() { found.has(:one_family(at)) })
    and (can_sign_on(review.roster, band, review.draft.home_island()) or found.has(:crossing(at)))
}

pub fn is_usable(band: Band) -> Bool { not band.span.is_empty() and not band.groups.is_empty() }

fn warnings_about(review: Review, band: Band) -> List<Warning> {
  claim warns_of(review, band, result)

  at = band.number - 1
  var found = List<Warning>()
  if bypassed_band(review.bands, band) is some(lower) { found.push(:shortcut(at, lower)) }
  if not family_groups(review.roster, band).is_empty() { found.push(:one_family(at)) }
  if not can_sign_on(review.roster, band, review.draft.home_island()) { found.push(:crossing(at)) }
  for way in idle_ways(review.roster, band.instruction.rule) { found.push(:idle_way(at, way)) }
  found
}

// The fewest signatures that will do, or 0 if nobody can sign.
pub fn fewest_signatures(band: Band) -> Int {
  claim every group in band.groups { result <= group.signers.size }
  claim band.groups.is_empty() or any group in band.groups { result == group.signers.size }

  band.groups.map(group => group.signers.size).min() else 0
}

// The groups that can sign for `higher`, but would need more signatures for `lower`.
pub fn bypassing_groups(higher: Band, lower: Band) -> List<Group> {
  higher.groups.filter(group => not has_one_among(lower.groups, group.signers))
}

pub fn bypasses(higher: Band, lower: Band) -> Bool {
  lower.span.first < higher.span.first
    and is_usable(lower)
    and higher.groups.any(group => not has_one_among(lower.groups, group.signers))
}

// The band for smaller amounts that this one is a shortcut past. Of several, it's the one that
// needs the most signatures, and of those the last.
pub fn bypassed_band(bands: [Band], higher: Band) -> Int? {
  claim (result is none) == every lower in bands { not bypasses(higher, lower) }
  claim if result is some(at) { bypasses(higher, bands[at]) }

  var found: Int? = none, most = 0
  for at, lower in bands {
    if bypasses(higher, lower) and (found is none or fewest_signatures(lower) >= most) {
      (found, most) = (at, fewest_signatures(lower))
    }
  }

  found
}

// With no shortcut, whoever can make the larger payment can make the smaller one too. So the
// larger never takes fewer signatures.
pub proof fn no_shortcut_is_missed(roster: [Member], higher: Band, lower: Band, people: [Int]) {
  require is_worked_out(roster, higher) and is_worked_out(roster, lower)
  require lower.span.first < higher.span.first and is_usable(lower)
  require not bypasses(higher, lower)
  claim if satisfies(roster, higher.instruction.rule, people) {
    satisfies(roster, lower.instruction.rule, people)
  }

  the_list_decides(roster, higher.instruction.rule, higher.groups, people)
  the_list_decides(roster, lower.instruction.rule, lower.groups, people)
}

// One person signing alone isn't a family.
pub fn is_one_family(roster: [Member], group: Group) -> Bool {
  group.signers.size >= 2
    and group.signers.all(signer => roster[signer].family == roster[group.signers[0]].family)
}

pub fn family_groups(roster: [Member], band: Band) -> List<Group> {
  claim if is_worked_out(roster, band) {
    every group in band.groups {
      result.has(group)
        == (group.signers.size >= 2 and every one in group.signers {
          every other in group.signers { roster[one].family == roster[other].family }
        })
    }
  }

  claim if is_worked_out(roster, band) and band.instruction.rule.bars_relatives {
    result.is_empty()
  }

  band.groups.filter(group => is_one_family(roster, group))
}

pub fn residents(roster: [Member], island: Str) -> List<Int> {
  claim every place: Int {
    result.has(place) == (0 <= place < roster.size and roster[place].officer.island == island)
  }

  var found = List<Int>()
  for place, member in roster {
    if member.officer.island == island { found.push(place) }
  }

  found
}

// Whether those who live on an island can sign without anyone taking a boat.
pub fn can_sign_on(roster: [Member], band: Band, island: Str) -> Bool {
  claim if is_worked_out(roster, band) {
    result == satisfies(roster, band.instruction.rule, residents(roster, island))
  }

  has_one_among(band.groups, residents(roster, island))
}

// The people who are in every group, so that nothing in the band can be paid without them.
pub fn indispensable(band: Band) -> List<Int> {
  first = band.groups.first() else return []
  first.signers.filter(signer => band.groups.all(group => group.signers.has(signer)))
}

// The positions of the ways whose seats these officers can't fill.
fn idle_ways(roster: [Member], rule: Rule) -> List<Int> {
  var found = List<Int>()
  for at, way in rule.ways {
    if smallest_groups(roster, Rule { ..rule, ways: [way] }).is_empty() { found.push(at) }
  }

  found
}
