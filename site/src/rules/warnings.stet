// What a committee may not have meant, though a bank could act on it.
import ./committee { Member }
import ./groups { smallest_groups }
import ./payee_warnings { Concern, find_payee_warnings, is_raised, names_just_those }
import ./payments { Terms, fills_stand_in, ordinary_terms }
import ./reliance { can_sign_on, fewest_signatures, lives_on }
import ./review { Band, Review, is_worked_out }
import ./signing {
  Group, Rule, are_smallest, has_one_among, is_among, is_valid, satisfies, the_list_decides,
}

// A band or a payee is given by its position in the review.
pub type Warning =
  | one_person(band: Int)            // It has no upper limit, and someone can sign it alone.
  | shortcut(band: Int, lower: Int)  // Some people can pay this much, but can't pay less.
  | one_family(band: Int)
  | crossing(band: Int)            // The officers on the home island can't sign by themselves.
  | idle_way(band: Int, way: Int)  // The band can be signed, but never in this way.
  | idle_stand_in(band: Int)
  | for_payees(band: Int, concern: Concern, payees: List<Int>)

// When a warning is true. This goes by the rules and the officers, and calls none of the code that
// looks for warnings.
pub spec fn is_true(review: Review, warning: Warning) -> Bool {
  (roster, bands) = (review.roster, review.bands)
  match warning {
    :one_person(at) => is_in_use(bands, at)
      and bands[at].instruction.limits.end == :no_limit
      and any group in bands[at].groups { group.signers.size == 1 }
    :shortcut(at, lower) => is_in_use(bands, at)
      and is_in_use(bands, lower)
      and bands[lower].span.first < bands[at].span.first
      and any group in bands[at].groups {
        not satisfies(roster, bands[lower].instruction.rule, group.signers)
      }
    :one_family(at) => is_in_use(bands, at)
      and any group in bands[at].groups { are_one_family(roster, group.signers) }
    :crossing(at) => is_in_use(bands, at)
      and not lives_on(roster, bands[at].instruction.rule, review.draft.home_island())
    :idle_way(at, way) => is_in_use(bands, at) and is_idle(review, bands[at].instruction.rule, way)
    :idle_stand_in(at) => is_in_use(bands, at)
      and bands[at].instruction.rule.stand_in is some(way)
      and not way.names_former_officer(review.draft.committee)
      and every group: Group {
        not fills_stand_in(roster, bands[at].instruction.rule, group)
      }
    :for_payees(at, concern, named) =>
      named.size > 0 and names_just_those(review, at, concern, named)
  }
}

// A band that covers nothing, or that nobody can sign, has a worse fault already.
pub spec fn is_in_use(bands: [Band], at: Int) -> Bool {
  0 <= at < bands.size and bands[at].span.has(bands[at].span.first) and bands[at].groups.size > 0
}

pub spec fn are_one_family(roster: [Member], people: [Int]) -> Bool {
  people.size >= 2 and (every one in people { 0 <= one < roster.size }) and every one in people {
    every other in people { roster[one].family == roster[other].family }
  }
}

// A way that names someone who has gone stops the mandate instead.
pub spec fn is_idle(review: Review, rule: Rule, way: Int) -> Bool {
  0 <= way < rule.ways.size
    and not rule.ways[way].names_former_officer(review.draft.committee)
    and every group: Group {
      if is_valid(review.roster, rule, group) { group.way != rule.ways[way] }
    }
}

// A band that's a shortcut past several others gets one warning for them all.
pub spec fn is_given(found: [Warning], warning: Warning) -> Bool {
  match warning {
    :shortcut(at, _) => any given in found { given is :shortcut(band, _) and band == at }
    :for_payees(at, concern, _) => is_raised(found, at, concern)
    else => found.has(warning)
  }
}

spec fn Warning.band(self) -> Int {
  match self {
    :one_person(at) | :shortcut(at, _) | :one_family(at) | :crossing(at) | :idle_way(at, _) => at
    :idle_stand_in(at) | :for_payees(at, _, _) => at
  }
}

// There's no false alarm, and nothing goes unmentioned.
pub fn find_warnings(review: Review) -> List<Warning> {
  claim every warning in result { is_true(review, warning) }
  claim every warning: Warning {
    if is_true(review, warning) { is_given(result, warning) }
  }

  var found = List<Warning>()
  by_band = review.bands.map(ordinary_terms)
  for at, terms in by_band {
    invariant every warning: Warning {
      if is_true(review, warning) and warning is not :for_payees(_, _, _) and warning.band() < at {
        is_given(found, warning)
      }
    }

    if is_usable(terms) { found.append(warnings_about(review, by_band, at)) }
  }

  found + find_payee_warnings(review)
}

pub fn is_usable(terms: Terms) -> Bool { not terms.span.is_empty() and not terms.groups.is_empty() }

fn warnings_about(review: Review, by_band: [Terms], at: Int) -> List<Warning> {
  proved require is_in_use(review.bands, at) and by_band == review.bands.map(ordinary_terms)
  claim every warning in result { is_true(review, warning) }
  claim every warning: Warning {
    if is_true(review, warning) and warning is not :for_payees(_, _, _) and warning.band() == at {
      is_given(result, warning)
    }
  }

  proof bypasses_is_exact(review, at)
  band = review.bands[at]
  var found = List<Warning>()
  if band.span.last is none and not sole_signers(band.groups).is_empty() {
    found.push(:one_person(at))
  }

  if bypassed_band(by_band, by_band[at]) is some(lower) { found.push(:shortcut(at, lower)) }
  if not family_groups(review.roster, band.groups).is_empty() { found.push(:one_family(at)) }
  if not can_sign_on(review.roster, band, review.draft.home_island()) { found.push(:crossing(at)) }
  found.append(idle_ways(review, band.instruction.rule).map(way => Warning.idle_way(at, way)))
  if has_idle_stand_in(review, at) { found.push(:idle_stand_in(at)) }
  found
}

fn has_idle_stand_in(review: Review, at: Int) -> Bool {
  proved require is_in_use(review.bands, at)
  claim result == is_true(review, :idle_stand_in(at))

  band = review.bands[at]
  way = band.instruction.rule.stand_in else return false
  band.stand_ins.is_empty() and not way.names_former_officer(review.draft.committee)
}

proof fn bypasses_is_exact(review: Review, at: Int) {
  require is_in_use(review.bands, at)
  claim every lower in 0..review.bands.size {
    is_true(review, :shortcut(at, lower))
      == bypasses(ordinary_terms(review.bands[at]), ordinary_terms(review.bands[lower]))
  }

  prove every lower in review.bands {
    every group in review.bands[at].groups {
      satisfies(review.roster, lower.instruction.rule, group.signers)
        == has_one_among(lower.groups, group.signers)
    }
  }
}

// The people who are each a group by themselves.
pub fn sole_signers(groups: [Group]) -> List<Int> {
  claim every person: Int {
    result.has(person) == any group in groups { group.signers == [person] }
  }

  claim result.is_empty() == every group in groups { group.signers.size != 1 }

  groups.filter(group => group.signers.size == 1).map(group => group.signers[0])
}

// Whoever can pay without limit on their own signature is warned of, and is among those named.
pub proof fn nobody_pays_alone_unnoticed(review: Review, at: Int, person: Int) {
  require 0 <= at < review.bands.size and review.bands[at].span.last is none
  require satisfies(review.roster, review.bands[at].instruction.rule, [person])
  claim is_true(review, :one_person(at)) and sole_signers(review.bands[at].groups).has(person)

  band = review.bands[at]
  the_list_decides(review.roster, band.instruction.rule, band.groups, [person])
  if band.groups.first_where(group => is_among(group.signers, [person])) is some(group) {
    prove every seat in 0..group.signers.size { group.signers[seat] == person }
    if group.signers.size > 1 { prove group.signers[1] != group.signers[0] }
  }
}

// The groups that can sign for `higher`, but would need more signatures for `lower`.
pub fn bypassing_groups(higher: Terms, lower: Terms) -> List<Group> {
  claim every group: Group {
    result.has(group)
      == (higher.groups.has(group) and every other in lower.groups {
        any signer in other.signers { not group.signers.has(signer) }
      })
  }

  higher.groups.filter(group => not has_one_among(lower.groups, group.signers))
}

pub fn bypasses(higher: Terms, lower: Terms) -> Bool {
  lower.span.first < higher.span.first
    and is_usable(lower)
    and higher.groups.any(group => not has_one_among(lower.groups, group.signers))
}

// The band for smaller amounts that this one is a shortcut past. Of several, it's the one that
// needs the most signatures, and of those the last.
pub fn bypassed_band(by_band: [Terms], higher: Terms) -> Int? {
  claim (result is none) == every lower in by_band { not bypasses(higher, lower) }
  claim if result is some(at) { 0 <= at < by_band.size and bypasses(higher, by_band[at]) }
  claim if result is some(at) {
    every lower in by_band {
      if bypasses(higher, lower) {
        fewest_signatures(lower.groups) <= fewest_signatures(by_band[at].groups)
      }
    }
  }

  var found: Int? = none, most = 0
  for at, lower in by_band {
    invariant if found is some(best) {
      0 <= best < at and most == fewest_signatures(by_band[best].groups)
    }

    invariant every done in by_band[..at] {
      if bypasses(higher, done) { found is not none and fewest_signatures(done.groups) <= most }
    }

    if bypasses(higher, lower) and (found is none or fewest_signatures(lower.groups) >= most) {
      (found, most) = (at, fewest_signatures(lower.groups))
    }
  }

  found
}

// With no shortcut, whoever can make the larger payment can make the smaller one too. So the
// larger never takes fewer signatures.
pub proof fn no_shortcut_is_missed(roster: [Member], higher: Band, lower: Band, people: [Int]) {
  require is_worked_out(roster, higher) and is_worked_out(roster, lower)
  require lower.span.first < higher.span.first and is_usable(ordinary_terms(lower))
  require not bypasses(ordinary_terms(higher), ordinary_terms(lower))
  claim if satisfies(roster, higher.instruction.rule, people) {
    satisfies(roster, lower.instruction.rule, people)
  }

  the_list_decides(roster, higher.instruction.rule, higher.groups, people)
  the_list_decides(roster, lower.instruction.rule, lower.groups, people)
}

// The brief's own words: a larger payment that needs fewer signatures is always a shortcut.
pub proof fn fewer_signatures_is_a_shortcut(review: Review, at: Int, lower: Int, few: Group) {
  require is_in_use(review.bands, at) and is_in_use(review.bands, lower)
  require review.bands[lower].span.first < review.bands[at].span.first
  require review.bands[at].groups.has(few)
  require every group in review.bands[lower].groups { few.signers.size < group.signers.size }
  claim is_true(review, :shortcut(at, lower))

  band = review.bands[lower]
  the_list_decides(review.roster, band.instruction.rule, band.groups, few.signers)
  if band.groups.first_where(group => is_among(group.signers, few.signers)) is some(group) {
    pigeonhole(group.signers, signer => signer, few.signers)
  }
}

// With no warning, a family can make a payment only if one of them could make it alone.
pub proof fn no_family_pays_unnoticed(review: Review, at: Int, family: [Int]) {
  require is_in_use(review.bands, at) and are_one_family(review.roster, family)
  require satisfies(review.roster, review.bands[at].instruction.rule, family)
  require not is_true(review, :one_family(at))
  claim any one in family {
    satisfies(review.roster, review.bands[at].instruction.rule, [one])
  }

  band = review.bands[at]
  the_list_decides(review.roster, band.instruction.rule, band.groups, family)
  if band.groups.first_where(group => is_among(group.signers, family)) is some(group) {
    prove group.signers.size == 1
    prove satisfies(review.roster, band.instruction.rule, [group.signers[0]])
  }
}

// One person signing alone isn't a family.
pub fn is_one_family(roster: [Member], group: Group) -> Bool {
  claim result == are_one_family(roster, group.signers)

  group.signers.size >= 2
    and group.signers.all(signer => roster[signer].family == roster[group.signers[0]].family)
}

pub fn family_groups(roster: [Member], groups: [Group]) -> List<Group> {
  claim every group in groups { result.has(group) == are_one_family(roster, group.signers) }

  claim every group in result { groups.has(group) }
  claim every rule: Rule {
    if are_smallest(roster, rule, groups) and rule.bars_relatives { result.is_empty() }
  }

  groups.filter(group => is_one_family(roster, group))
}

// The positions of the ways whose seats these officers can't fill.
fn idle_ways(review: Review, rule: Rule) -> List<Int> {
  claim every way: Int { result.has(way) == is_idle(review, rule, way) }

  var found = List<Int>()
  for at, way in rule.ways {
    // Without this, the proof needs a long search.
    invariant every done: Int {
      found.has(done) == (done < at and is_idle(review, rule, done))
    }

    if way.names_former_officer(review.draft.committee) { continue }
    if smallest_groups(review.roster, Rule { ..rule, ways: [way] }).is_empty() { found.push(at) }
  }

  found
}
