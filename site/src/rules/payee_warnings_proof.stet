part of payee_warnings

spec fn are_terms_by_band(review: Review, payee: Payee, by_band: [Terms]) -> Bool {
  by_band.size == review.bands.size
    and every at, terms in by_band { are_terms(review.roster, review.bands[at], payee, terms) }
}

spec fn are_by_payee(review: Review, by_payee: [List<Terms>]) -> Bool {
  by_payee.size == review.payees.size and every place, by_band in by_payee {
    are_terms_by_band(review, review.payees[place], by_band)
  }
}

proof fn anyone_else_has_ordinary_terms(review: Review) {
  claim are_terms_by_band(review, anyone_else, review.bands.map(ordinary_terms))
}

// While nobody stands aside, each payee has just the warnings that their band has already.
proof fn nobody_is_named(review: Review) {
  require every band in review.bands { band.instruction.rule.aside == :nobody }
  claim every at: Int {
    every concern: Concern {
      every place: Int { not is_named(review, at, concern, place) }
    }
  }
}

proof fn usable_is_in_use(review: Review, payee: Payee, by_band: [Terms], at: Int) {
  require are_terms_by_band(review, payee, by_band) and 0 <= at < by_band.size
  claim is_usable(by_band[at]) == is_in_use_for(review, at, payee)

  if by_band[at].groups.first() is some(group) {
    prove is_listed_for(review.roster, review.bands[at], payee, group)
  }
}

proof fn shortcuts_are_exact(review: Review, payee: Payee, by_band: [Terms], at: Int) {
  require are_terms_by_band(review, payee, by_band) and 0 <= at < by_band.size
  claim if is_usable(by_band[at]) {
    by_band.any(lower => bypasses(by_band[at], lower)) == holds_for(review, at, :shortcut, payee)
  }

  usable_is_in_use(review, payee, by_band, at)
  prove every lower in 0..by_band.size {
    (is_usable(by_band[at]) and bypasses(by_band[at], by_band[lower]))
      == is_shortcut_for(review, at, lower, payee)
  } by {
    usable_is_in_use(review, payee, by_band, lower)
    prove every group in by_band[at].groups {
      can_pay(review.roster, review.bands[lower].instruction.rule, payee, group.signers)
        == has_one_among(by_band[lower].groups, group.signers)
    } by {
      the_payees_groups_decide(
        review.roster,
        review.bands[lower],
        payee,
        by_band[lower].groups,
        group.signers,
      )
    }
  }
}

proof fn crossings_are_exact(review: Review, payee: Payee, by_band: [Terms], at: Int, home: [Int]) {
  require are_terms_by_band(review, payee, by_band) and 0 <= at < by_band.size
  require every place: Int {
    home.has(place)
      == (0 <= place < review.roster.size
        and review.roster[place].officer.island == review.draft.home_island())
  }

  claim if is_usable(by_band[at]) {
    has_one_among(by_band[at].groups, home) != holds_for(review, at, :crossing, payee)
  }

  usable_is_in_use(review, payee, by_band, at)
  the_payees_groups_decide(review.roster, review.bands[at], payee, by_band[at].groups, home)
}
