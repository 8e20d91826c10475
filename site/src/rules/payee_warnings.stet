// What a committee may not have meant about payments to its payees.
import ./committee { residents }
import ./payees { Payee, anyone_else }
import ./payments {
  Terms, are_terms, calls_for_stand_in, can_pay, is_listed_for, is_valid_for, ordinary_terms,
  terms_for, the_payees_groups_decide, the_ways_decide,
}
import ./reliance { fewest_signatures }
import ./review { Review }
import ./signing { Group, has_one_among, is_among }
import ./warnings {
  Warning, are_one_family, bypasses, is_in_use, is_one_family, is_true, is_usable, sole_signers,
}

part payee_warnings_proof

// The first four are as they are for anyone else. The last is a stand-in that takes fewer
// signatures than the band's smallest group.
pub type Concern = one_person | shortcut | one_family | crossing | fewer_signatures

// When a concern is true of payments to a payee, in the band at this position.
pub spec fn holds_for(review: Review, at: Int, concern: Concern, payee: Payee) -> Bool {
  (roster, bands) = (review.roster, review.bands)
  is_in_use_for(review, at, payee) and match concern {
    :one_person => bands[at].instruction.limits.end == :no_limit and any group: Group {
      is_listed_for(roster, bands[at], payee, group) and group.signers.size == 1
    }
    :shortcut => any lower in 0..bands.size { is_shortcut_for(review, at, lower, payee) }
    :one_family => any group: Group {
      is_listed_for(roster, bands[at], payee, group) and are_one_family(roster, group.signers)
    }
    :crossing => not any group: Group {
      is_valid_for(roster, bands[at].instruction.rule, payee, group)
        and every signer in group.signers {
          roster[signer].officer.island == review.draft.home_island()
        }
    }
    :fewer_signatures => any group: Group {
      is_listed_for(roster, bands[at], payee, group)
        and every other in bands[at].groups { group.signers.size < other.signers.size }
    }
  }
}

// A payee who has no group has a worse fault already.
pub spec fn is_in_use_for(review: Review, at: Int, payee: Payee) -> Bool {
  is_in_use(review.bands, at)
    and any group: Group { is_listed_for(review.roster, review.bands[at], payee, group) }
}

pub spec fn is_shortcut_for(review: Review, at: Int, lower: Int, payee: Payee) -> Bool {
  (roster, bands) = (review.roster, review.bands)
  is_in_use_for(review, at, payee)
    and is_in_use_for(review, lower, payee)
    and bands[lower].span.first < bands[at].span.first
    and any group: Group {
      is_listed_for(roster, bands[at], payee, group)
        and not can_pay(roster, bands[lower].instruction.rule, payee, group.signers)
    }
}

// If the band has the warning already, only those who use its stand-in are named.
pub spec fn is_named(review: Review, at: Int, concern: Concern, place: Int) -> Bool {
  0 <= place < review.payees.size
    and holds_for(review, at, concern, review.payees[place])
    and if holds_for(review, at, concern, anyone_else) {
      calls_for_stand_in(review.roster, review.bands[at].instruction.rule, review.payees[place])
    }
}

pub spec fn names_just_those(review: Review, at: Int, concern: Concern, named: [Int]) -> Bool {
  every place: Int { named.has(place) == is_named(review, at, concern, place) }
}

pub spec fn is_raised(found: [Warning], at: Int, concern: Concern) -> Bool {
  any given in found {
    given is :for_payees(band, its_concern, _) and band == at and its_concern == concern
  }
}

pub spec fn are_true(review: Review, found: [Warning]) -> Bool {
  every warning in found {
    warning is :for_payees(at, concern, named)
      and named.size > 0
      and names_just_those(review, at, concern, named)
  }
}

pub spec fn misses_nobody(review: Review, found: [Warning], at: Int) -> Bool {
  every concern: Concern {
    every place: Int {
      if is_named(review, at, concern, place) { is_raised(found, at, concern) }
    }
  }
}

pub fn find_payee_warnings(review: Review) -> List<Warning> {
  claim are_true(review, result)
  claim every at: Int { misses_nobody(review, result, at) }

  var found = List<Warning>()
  if review.bands.all(band => band.instruction.rule.aside == :nobody) {
    proof nobody_is_named(review)
    return found
  }

  by_payee = review.payees.map(payee => terms_by_band(review, payee))
  ordinary = review.bands.map(ordinary_terms)
  proof anyone_else_has_ordinary_terms(review)
  for at in 0..review.bands.size {
    invariant every done in 0..at { misses_nobody(review, found, done) }

    found.append(warnings_in(review, ordinary, by_payee, at))
  }

  found
}

fn warnings_in(
  review: Review,
  ordinary: [Terms],
  by_payee: [List<Terms>],
  at: Int,
) -> List<Warning> {
  proved require 0 <= at < review.bands.size and are_by_payee(review, by_payee)
  proved require are_terms_by_band(review, anyone_else, ordinary)
  claim are_true(review, result) and misses_nobody(review, result, at)

  var found = List<Warning>()
  for done, concern in Concern.all {
    invariant every earlier in Concern.all[..done] {
      every place: Int {
        if is_named(review, at, earlier, place) { is_raised(found, at, earlier) }
      }
    }

    named = named_payees(review, ordinary, by_payee, at, concern)
    if not named.is_empty() { found.push(:for_payees(at, concern, named)) }
  }

  found
}

// What each band comes to for the payee.
pub fn terms_by_band(review: Review, payee: Payee) -> List<Terms> {
  claim are_terms_by_band(review, payee, result)

  review.bands.map(band => terms_for(review.roster, band, payee))
}

fn named_payees(
  review: Review,
  ordinary: [Terms],
  by_payee: [List<Terms>],
  at: Int,
  concern: Concern,
) -> List<Int> {
  proved require 0 <= at < review.bands.size and are_by_payee(review, by_payee)
  proved require are_terms_by_band(review, anyone_else, ordinary)
  claim names_just_those(review, at, concern, result)

  is_given_already = arises(review, ordinary, at, concern)
  var named = List<Int>()
  for place, payee in review.payees {
    invariant every done: Int {
      named.has(done) == (done < place and is_named(review, at, concern, done))
    }

    is_left_out = is_given_already and by_payee[place][at].stand_in is none
    is_wanted = not is_left_out and arises(review, by_payee[place], at, concern)
    prove are_terms_by_band(review, payee, by_payee[place])
    prove is_wanted == is_named(review, at, concern, place)
    if is_wanted { named.push(place) }
  }

  named
}

fn arises(review: Review, by_band: [Terms], at: Int, concern: Concern) -> Bool {
  proved require 0 <= at < by_band.size
  claim every payee: Payee {
    if are_terms_by_band(review, payee, by_band) { result == holds_for(review, at, concern, payee) }
  }

  terms = by_band[at]
  home = residents(review.roster, review.draft.home_island())
  is_found = is_usable(terms) and match concern {
    :one_person => terms.span.last is none and not sole_signers(terms.groups).is_empty()
    :shortcut => by_band.any(lower => bypasses(terms, lower))
    :one_family => terms.groups.any(group => is_one_family(review.roster, group))
    :crossing => not has_one_among(terms.groups, home)
    :fewer_signatures =>
      fewest_signatures(terms.groups) < fewest_signatures(review.bands[at].groups)
  }

  prove every payee: Payee {
    if are_terms_by_band(review, payee, by_band) {
      is_found == holds_for(review, at, concern, payee)
    }
  } by {
    if are_terms_by_band(review, payee, by_band) {
      usable_is_in_use(review, payee, by_band, at)
      shortcuts_are_exact(review, payee, by_band, at)
      crossings_are_exact(review, payee, by_band, at, home)
      cases concern
    }
  }

  is_found
}

// What `is_named` takes for the band's own warnings are those that it's given.
pub proof fn anyone_else_has_the_bands_warnings(review: Review, at: Int) {
  require 0 <= at < review.bands.size
  claim holds_for(review, at, :one_person, anyone_else) == is_true(review, :one_person(at))
  claim holds_for(review, at, :one_family, anyone_else) == is_true(review, :one_family(at))
  claim holds_for(review, at, :crossing, anyone_else) == is_true(review, :crossing(at))
  claim every lower in 0..review.bands.size {
    is_shortcut_for(review, at, lower, anyone_else) == is_true(review, :shortcut(at, lower))
  }

  usable_is_in_use(review, anyone_else, review.bands.map(ordinary_terms), at)
  the_ways_decide(review.roster, review.bands[at].instruction.rule, anyone_else)
  prove every lower in 0..review.bands.size {
    is_shortcut_for(review, at, lower, anyone_else) == is_true(review, :shortcut(at, lower))
  } by {
    usable_is_in_use(review, anyone_else, review.bands.map(ordinary_terms), lower)
    the_ways_decide(review.roster, review.bands[lower].instruction.rule, anyone_else)
  }
}

// Whoever can pay a payee without limit on their own signature is warned of, in one way or the
// other.
pub proof fn nobody_pays_a_payee_alone_unnoticed(review: Review, at: Int, place: Int, person: Int) {
  require 0 <= at < review.bands.size and review.bands[at].span.last is none
  require 0 <= place < review.payees.size
  require can_pay(review.roster, review.bands[at].instruction.rule, review.payees[place], [person])
  claim is_true(review, :one_person(at)) or is_named(review, at, :one_person, place)

  (band, payee) = (review.bands[at], review.payees[place])
  rule = band.instruction.rule
  listed = if calls_for_stand_in(review.roster, rule, payee) { band.stand_ins } else { band.groups }
  prove has_one_among(listed, [person])
  if listed.first_where(group => is_among(group.signers, [person])) is some(group) {
    if group.signers.size > 1 { prove group.signers[1] != group.signers[0] }
    prove is_listed_for(review.roster, band, payee, group)
  }
}
