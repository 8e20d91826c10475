part of payee_warnings

spec fn are_bands_for(review: Review, payee: Payee, bands: [Band]) -> Bool {
  bands.size == review.bands.size and every at, band in bands {
    band.span == review.bands[at].span
      and are_groups_for(review.roster, review.bands[at], payee, band.groups)
  }
}

spec fn are_by_payee(review: Review, by_payee: [List<Band>]) -> Bool {
  by_payee.size == review.payees.size
    and every place, bands in by_payee { are_bands_for(review, review.payees[place], bands) }
}

proof fn anyone_else_has_the_bands(review: Review) {
  claim are_bands_for(review, anyone_else, review.bands)
}

// While nobody stands aside, each payee has just the warnings that their band has already.
proof fn nobody_is_named(review: Review) {
  require every band in review.bands { band.instruction.rule.aside == :nobody }
  claim every at: Int {
    every concern: Concern {
      every place: Int { not is_named(review, at, concern, place) }
    }
  }
}

proof fn usable_is_in_use(review: Review, payee: Payee, bands: [Band], at: Int) {
  require are_bands_for(review, payee, bands) and 0 <= at < bands.size
  claim is_usable(bands[at]) == is_in_use_for(review, at, payee)

  if bands[at].groups.first() is some(group) {
    prove is_listed_for(review.roster, review.bands[at], payee, group)
  }
}

proof fn shortcuts_are_exact(review: Review, payee: Payee, bands: [Band], at: Int) {
  require are_bands_for(review, payee, bands) and 0 <= at < bands.size
  claim if is_usable(bands[at]) {
    bands.any(lower => bypasses(bands[at], lower)) == holds_for(review, at, :shortcut, payee)
  }

  usable_is_in_use(review, payee, bands, at)
  prove every lower in 0..bands.size {
    (is_usable(bands[at]) and bypasses(bands[at], bands[lower]))
      == is_shortcut_for(review, at, lower, payee)
  } by {
    usable_is_in_use(review, payee, bands, lower)
    prove every group in bands[at].groups {
      can_pay(review.roster, review.bands[lower].instruction.rule, payee, group.signers)
        == has_one_among(bands[lower].groups, group.signers)
    } by {
      the_payees_groups_decide(
        review.roster,
        review.bands[lower],
        payee,
        bands[lower].groups,
        group.signers,
      )
    }
  }
}

proof fn crossings_are_exact(review: Review, payee: Payee, bands: [Band], at: Int, home: [Int]) {
  require are_bands_for(review, payee, bands) and 0 <= at < bands.size
  require every place: Int {
    home.has(place)
      == (0 <= place < review.roster.size
        and review.roster[place].officer.island == review.draft.home_island())
  }

  claim if is_usable(bands[at]) {
    has_one_among(bands[at].groups, home) != holds_for(review, at, :crossing, payee)
  }

  usable_is_in_use(review, payee, bands, at)
  the_payees_groups_decide(review.roster, review.bands[at], payee, bands[at].groups, home)
}
