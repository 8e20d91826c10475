// What a committee may not have meant about payments to its payees.
import ./payees { Payee }
import ./payments {
  anyone_else, calls_for_stand_in, can_pay, is_listed_for, is_valid_for, terms_for, under_terms,
}
import ./review { Band, Review }
import ./signing { Group, has_one_among }
import ./warnings {
  Warning, are_one_family, bypasses, fewest_signatures, is_in_use, is_one_family, is_usable,
  residents, sole_signers,
}

// The first four are as they are for anyone else. The last is a stand-in that takes fewer
// signatures than the band's smallest group.
pub type Concern = one_person | shortcut | one_family | crossing | fewer_signatures

// When a concern is true of payments to a payee, in the band at this position.
pub spec fn holds_for(review: Review, at: Int, concern: Concern, payee: Payee) -> Bool {
  (roster, bands) = (review.roster, review.bands)
  is_in_use_for(review, at, payee) and match concern {
    :one_person => bands[at].instruction.limits.end == :no_limit and any group: Group {
      is_listed_for(roster, bands[at], payee, group) and group.signers.size == 1
    }
    :shortcut => any lower in 0..bands.size { is_shortcut_for(review, at, lower, payee) }
    :one_family => any group: Group {
      is_listed_for(roster, bands[at], payee, group) and are_one_family(roster, group.signers)
    }
    :crossing => not any group: Group {
      is_valid_for(roster, bands[at].instruction.rule, payee, group)
        and every signer in group.signers {
          roster[signer].officer.island == review.draft.home_island()
        }
    }
    :fewer_signatures => any group: Group {
      is_listed_for(roster, bands[at], payee, group)
        and every other in bands[at].groups { group.signers.size < other.signers.size }
    }
  }
}

// A payee who has no group has a worse fault already.
pub spec fn is_in_use_for(review: Review, at: Int, payee: Payee) -> Bool {
  is_in_use(review.bands, at)
    and any group: Group { is_listed_for(review.roster, review.bands[at], payee, group) }
}

pub spec fn is_shortcut_for(review: Review, at: Int, lower: Int, payee: Payee) -> Bool {
  (roster, bands) = (review.roster, review.bands)
  is_in_use_for(review, at, payee)
    and is_in_use_for(review, lower, payee)
    and bands[lower].span.first < bands[at].span.first
    and any group: Group {
      is_listed_for(roster, bands[at], payee, group)
        and not can_pay(roster, bands[lower].instruction.rule, payee, group.signers)
    }
}

// If the band has the warning already, only those who use its stand-in are named.
pub spec fn is_named(review: Review, at: Int, concern: Concern, place: Int) -> Bool {
  0 <= place < review.payees.size
    and holds_for(review, at, concern, review.payees[place])
    and if holds_for(review, at, concern, anyone_else) {
      calls_for_stand_in(review.roster, review.bands[at].instruction.rule, review.payees[place])
    }
}

pub fn find_payee_warnings(review: Review) -> List<Warning> {
  var found = List<Warning>()
  if review.bands.all(band => band.instruction.rule.aside == :nobody) { return found }

  by_payee = review.payees.map(payee => bands_for(review, payee))
  for at in 0..review.bands.size {
    for concern in Concern.all {
      named = named_payees(review, by_payee, at, concern)
      if not named.is_empty() { found.push(:for_payees(at, concern, named)) }
    }
  }

  found
}

// Each band, with just the groups that can pay the payee.
pub fn bands_for(review: Review, payee: Payee) -> List<Band> {
  review.bands.map(band => under_terms(band, terms_for(review.roster, band, payee)))
}

fn named_payees(review: Review, by_payee: [List<Band>], at: Int, concern: Concern) -> List<Int> {
  is_given_already = arises(review, review.bands, at, concern)
  var named = List<Int>()
  for place, payee in review.payees {
    if is_given_already and not terms_for(review.roster, review.bands[at], payee).uses_stand_in {
      continue
    }

    if arises(review, by_payee[place], at, concern) { named.push(place) }
  }

  named
}

// `bands` has one payee's groups.
fn arises(review: Review, bands: [Band], at: Int, concern: Concern) -> Bool {
  band = bands[at]
  is_usable(band) and match concern {
    :one_person => band.span.last is none and not sole_signers(band).is_empty()
    :shortcut => bands.any(lower => bypasses(band, lower))
    :one_family => band.groups.any(group => is_one_family(review.roster, group))
    :crossing =>
      not has_one_among(band.groups, residents(review.roster, review.draft.home_island()))
    :fewer_signatures => fewest_signatures(band) < fewest_signatures(review.bands[at])
  }
}
