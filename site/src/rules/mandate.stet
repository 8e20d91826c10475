// When a draft is fit to give to the bank. The page can only print a Mandate, and `finish` is the
// only way to get one.
import ./amounts { Span, Stretch, is_true_of }
import ./committee { Committee }
import ./entries { Role, is_reserved }
import ./names { are_told_apart, is_same_name }
import ./payees { Payee, anyone_else }
import ./payments { is_payable, is_valid_for, the_ways_decide, unpayable }
import ./review { Band, Review, is_worked_out }
import ./signing { Group, Way, is_valid }

// Something that has to be mended first. A band or a payee is given by its position in the review,
// whose payees include the officers.
pub type Blocker =
  | gap(Span)
  | overlap(Stretch)
  | backward(band: Int)  // Its limits leave no amount between them.
  | unsignable(band: Int)
  | former_officer(band: Int)  // It can be signed, but one of its ways names someone who has gone.
  | unpayable(band: Int)       // It can be signed, but not for some of the payees.
  | unconnected(payee: Int)
  | namesake(role: Role, payee: Int)  // Someone earlier among the payees has this one's name.
  | reserved_name(role: Role, payee: Int)
  | no_name

pub spec fn is_complete(review: Review) -> Bool {
  covers_each_amount_once(review.bands)
    and (every band in review.bands { not band.span.is_empty() and not band.groups.is_empty() })
    and (every band in review.bands { not names_former_officer(review.draft.committee, band) })
    and (every band in review.bands { not strands_a_payee(review, band) })
    and (every payee in review.payees { not payee.connections.is_empty() })
    and (every at in 0..review.payees.size { not is_namesake(review.payees, at) })
    and (every payee in review.payees { are_told_apart(payee.name, anyone_else.name) })
    and not review.draft.details.cooperative.is_blank()
}

pub spec fn names_former_officer(committee: Committee, band: Band) -> Bool {
  any way: Way {
    band.instruction.rule.offers(way) and way.names_former_officer(committee)
  }
}

pub spec fn strands_a_payee(review: Review, band: Band) -> Bool {
  band.groups.size > 0
    and any payee in review.payees { not is_payable(review.roster, band.instruction.rule, payee) }
}

pub spec fn is_namesake(payees: [Payee], at: Int) -> Bool {
  0 <= at < payees.size
    and any earlier in 0..at { not are_told_apart(payees[earlier].name, payees[at].name) }
}

pub spec fn has_reserved_name(payees: [Payee], at: Int) -> Bool {
  0 <= at < payees.size and not are_told_apart(payees[at].name, anyone_else.name)
}

pub spec fn has_role(review: Review, at: Int, role: Role) -> Bool {
  (role == :officer) == (at < review.draft.committee.officers.size)
}

pub spec fn covers_each_amount_once(bands: [Band]) -> Bool {
  every amount: Int {
    if amount >= 1 { bands_with(bands, amount) == 1 }
  }
}

pub spec fn bands_with(bands: [Band], amount: Int) -> Int {
  bands.map(band => band.span).count(span => span.has(amount))
}

// What it means for a blocker to be true of a draft.
pub spec fn is_true(review: Review, blocker: Blocker) -> Bool {
  bands = review.bands
  match blocker {
    :gap(span) => not span.is_empty() and every amount: Int {
      if span.has(amount) { bands_with(bands, amount) == 0 }
    }
    :overlap(stretch) =>
      stretch.covered_by.size > 1 and is_true_of(bands.map(band => band.span), stretch)
    :backward(at) => 0 <= at < bands.size and every amount: Int { not bands[at].span.has(amount) }
    :unsignable(at) => 0 <= at < bands.size and every group: Group {
      not is_valid(review.roster, bands[at].instruction.rule, group)
    }
    :former_officer(at) => 0 <= at < bands.size
      and not bands[at].groups.is_empty()
      and names_former_officer(review.draft.committee, bands[at])
    :unpayable(at) => 0 <= at < bands.size and strands_a_payee(review, bands[at])
    :unconnected(at) => 0 <= at < review.payees.size and review.payees[at].connections.is_empty()
    :namesake(role, at) => is_namesake(review.payees, at) and has_role(review, at, role)
    :reserved_name(role, at) => has_reserved_name(review.payees, at) and has_role(review, at, role)
    :no_name => review.draft.details.cooperative.is_blank()
  }
}

// Each amount that's in no band is in a gap that was found, and each that's in several, an overlap.
pub spec fn names_each_amount(bands: [Band], found: [Blocker]) -> Bool {
  every amount: Int {
    if amount >= 1 and bands_with(bands, amount) != 1 {
      any blocker in found {
        (blocker is :gap(span) and span.has(amount))
          or (blocker is :overlap(stretch) and stretch.span.has(amount))
      }
    }
  }
}

pub fn find_blockers(review: Review) -> List<Blocker> {
  claim result.is_empty() == is_complete(review)
  claim every blocker in result { is_true(review, blocker) }
  claim names_each_amount(review.bands, result)
  claim every blocker: Blocker {
    if blocker is not :gap(_) and blocker is not :overlap(_) and is_true(review, blocker) {
      result.has(blocker)
    }
  }

  var found = amount_blockers(review) + unconnected(review.payees)
  found.append(band_blockers(review.draft.committee, review.bands))
  found.append(payment_blockers(review))
  found.append(namesakes(review))
  found.append(reserved_names(review))
  if review.draft.details.cooperative.is_blank() { found.push(:no_name) }
  found
}

fn amount_blockers(review: Review) -> List<Blocker> {
  claim result.is_empty() == covers_each_amount_once(review.bands)
  claim every blocker in result { is_true(review, blocker) }
  claim names_each_amount(review.bands, result)

  var found = List<Blocker>()
  for at, stretch in review.stretches {
    invariant found.is_empty()
      == every done in 0..at { review.stretches[done].covered_by.size == 1 }
    invariant every done in review.stretches[..at] {
      done.covered_by.size == 1 or found.has(:gap(done.span)) or found.has(:overlap(done))
    }

    if stretch.covered_by.is_empty() { found.push(:gap(stretch.span)) }
    if stretch.covered_by.size > 1 { found.push(:overlap(stretch)) }
  }

  // Each stretch's first amount shows whether it's a fault.
  prove every stretch in review.stretches {
    stretch.covered_by.size == bands_with(review.bands, stretch.span.first)
  }

  found
}

fn band_blockers(committee: Committee, bands: [Band]) -> List<Blocker> {
  claim result.is_empty() == every band in bands {
    not band.span.is_empty()
      and not band.groups.is_empty()
      and not names_former_officer(committee, band)
  }

  claim every blocker: Blocker {
    result.has(blocker) == match blocker {
      :backward(at) => 0 <= at < bands.size and bands[at].span.is_empty()
      :unsignable(at) => 0 <= at < bands.size and bands[at].groups.is_empty()
      :former_officer(at) => 0 <= at < bands.size
        and not bands[at].groups.is_empty()
        and names_former_officer(committee, bands[at])
      else => false
    }
  }

  var found = List<Blocker>()
  for at, band in bands {
    if band.span.is_empty() { found.push(:backward(at)) }
    if band.groups.is_empty() {
      found.push(:unsignable(at))
    } else if band.instruction.rule.all_ways().any(way => way.names_former_officer(committee)) {
      found.push(:former_officer(at))
    }
  }

  found
}

fn payment_blockers(review: Review) -> List<Blocker> {
  claim result.is_empty() == every band in review.bands { not strands_a_payee(review, band) }
  claim every blocker: Blocker {
    result.has(blocker) == (blocker is :unpayable(_) and is_true(review, blocker))
  }

  var found = List<Blocker>()
  for at, band in review.bands {
    if has_unpayable(review, band) { found.push(:unpayable(at)) }
  }

  found
}

fn has_unpayable(review: Review, band: Band) -> Bool {
  proved require is_worked_out(review.roster, band)
  claim result == strands_a_payee(review, band)

  if band.groups.is_empty() { return false }
  if band.instruction.rule.aside == :nobody {
    prove every payee in review.payees {
      is_valid_for(review.roster, band.instruction.rule, payee, band.groups[0])
    }

    return false
  }

  not unpayable(review.roster, band, review.payees).is_empty()
}

fn unconnected(payees: [Payee]) -> List<Blocker> {
  claim result.is_empty() == every payee in payees { not payee.connections.is_empty() }
  claim every blocker: Blocker {
    result.has(blocker)
      == (blocker is :unconnected(at)
        and 0 <= at < payees.size
        and payees[at].connections.is_empty())
  }

  var found = List<Blocker>()
  for at, payee in payees {
    if payee.connections.is_empty() { found.push(:unconnected(at)) }
  }

  found
}

// The form refuses to enter such an officer or payee, but a saved draft or a file may have one.
fn namesakes(review: Review) -> List<Blocker> {
  claim result.is_empty()
    == every at in 0..review.payees.size { not is_namesake(review.payees, at) }
  claim every blocker: Blocker {
    result.has(blocker) == (blocker is :namesake(_, _) and is_true(review, blocker))
  }

  var found = List<Blocker>()
  for at in 0..review.payees.size {
    if repeats_a_name(review.payees, at) { found.push(:namesake(role_at(review, at), at)) }
  }

  found
}

fn repeats_a_name(payees: [Payee], at: Int) -> Bool {
  require 0 <= at < payees.size
  claim result == is_namesake(payees, at)

  for earlier in 0..at {
    if is_same_name(payees[earlier].name, payees[at].name) { return true }
  }

  false
}

fn reserved_names(review: Review) -> List<Blocker> {
  claim result.is_empty()
    == every payee in review.payees { are_told_apart(payee.name, anyone_else.name) }
  claim every blocker: Blocker {
    result.has(blocker) == (blocker is :reserved_name(_, _) and is_true(review, blocker))
  }

  var found = List<Blocker>()
  for at, payee in review.payees {
    if is_reserved(payee.name) { found.push(:reserved_name(role_at(review, at), at)) }
  }

  found
}

// The officers come first among the payees.
fn role_at(review: Review, at: Int) -> Role {
  if at < review.roster.size { :officer } else { :payee }
}

pub type Mandate { pub readonly review: Review }
  claim is_complete(@review)

pub fn finish(review: Review) -> Mandate? {
  claim (result is not none) == is_complete(review)
  claim if result is some(mandate) { mandate.review == review }

  if find_blockers(review).is_empty() { Mandate { review } } else { none }
}

// The bands from the smallest amounts to the largest.
pub fn Mandate.bands(self) -> List<Band> {
  claim is_permutation(result, @review.bands)
  claim every at in 1..result.size { result[at - 1].span.first <= result[at].span.first }

  @review.bands.sorted_by(band => band.span.first)
}

// The brief's first rule, in terms of the limits as the secretary worded them.
pub proof fn each_amount_has_one_instruction(mandate: Mandate, amount: Int) {
  require 1 <= amount <= Int.max_value()
  claim mandate.review.draft.instructions.count(it => it.limits.include(amount)) == 1

  (bands, instructions) = (mandate.review.bands, mandate.review.draft.instructions)
  prove every size in 0..=bands.size {
    bands.map(band => band.span)[..size].count(span => span.has(amount))
      == instructions[..size].count(it => it.limits.include(amount))
  }
}

// The cooperative can pay any amount to any payee, and the branch never pays without a signature.
pub proof fn each_amount_can_be_paid(mandate: Mandate, amount: Int, everyone: [Int], payee: Payee) {
  require amount >= 1 and every place in 0..mandate.review.roster.size { everyone.has(place) }
  require payee == anyone_else or mandate.review.payees.has(payee)
  claim mandate.review.decide(amount, everyone, payee: payee) is :pay(_, _)
  claim mandate.review.decide(amount, [], payee: payee) is :refuse(_)
}

// The branch knows people only by name, so a name that's on the mandate twice could sign twice,
// or be paid as the wrong payee.
pub proof fn nobody_is_listed_twice(mandate: Mandate) {
  spec officers = mandate.review.draft.committee.officers
  claim every later, officer in officers {
    every earlier in 0..later { not is_same_name(officers[earlier].name, officer.name) }
  }

  claim every later, payee in mandate.review.payees {
    every earlier in 0..later {
      not is_same_name(mandate.review.payees[earlier].name, payee.name)
    }
  }

  // The worked examples name everyone who isn't among the payees, too.
  claim every payee in mandate.review.payees { not is_same_name(payee.name, anyone_else.name) }
}

// The mandate prints each way of signing, and a clerk could pay on one that names someone who has
// gone.
pub proof fn everyone_named_is_an_officer(mandate: Mandate, way: Way, id: Text) {
  require mandate.review.draft.instructions.any(it => it.rule.offers(way))
  require way.seats.has(:person(id))
  claim mandate.review.draft.committee.officers.any(officer => officer.id == id)
}
