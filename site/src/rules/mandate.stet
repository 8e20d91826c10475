// When a draft is fit to give to the bank. The page can only print a Mandate, and `finish` is the
// only way to get one.
import ./amounts { Span, Stretch }
import ./review { Band, Review }

// Something that has to be mended first. A band is given by its position in the review.
pub type Blocker =
  | gap(Span)
  | overlap(Stretch)
  | backward(band: Int)  // Its limits leave no amount between them.
  | unsignable(band: Int)
  | no_name

pub spec fn is_complete(review: Review) -> Bool {
  covers_each_amount_once(review.bands)
    and (every band in review.bands { not band.span.is_empty() and not band.groups.is_empty() })
    and not review.draft.details.cooperative.is_blank()
}

pub spec fn covers_each_amount_once(bands: [Band]) -> Bool {
  every amount: Int {
    if amount >= 1 { bands_with(bands, amount) == 1 }
  }
}

pub spec fn bands_with(bands: [Band], amount: Int) -> Int {
  bands.map(band => band.span).count(span => span.has(amount))
}

pub fn find_blockers(review: Review) -> List<Blocker> {
  claim result.is_empty() == is_complete(review)

  var found = amount_blockers(review) + band_blockers(review.bands)
  if review.draft.details.cooperative.is_blank() { found.push(:no_name) }
  found
}

fn amount_blockers(review: Review) -> List<Blocker> {
  claim result.is_empty() == covers_each_amount_once(review.bands)

  var found = List<Blocker>()
  for at, stretch in review.stretches {
    invariant found.is_empty()
      == every done in 0..at { review.stretches[done].covered_by.size == 1 }

    if stretch.covered_by.is_empty() { found.push(:gap(stretch.span)) }
    if stretch.covered_by.size > 1 { found.push(:overlap(stretch)) }
  }

  // Each stretch's first amount shows whether it's a fault.
  prove every stretch in review.stretches {
    stretch.covered_by.size == bands_with(review.bands, stretch.span.first)
  }

  found
}

fn band_blockers(bands: [Band]) -> List<Blocker> {
  claim result.is_empty()
    == every band in bands { not band.span.is_empty() and not band.groups.is_empty() }

  var found = List<Blocker>()
  for at, band in bands {
    if band.span.is_empty() { found.push(:backward(at)) }
    if band.groups.is_empty() { found.push(:unsignable(at)) }
  }

  found
}

pub type Mandate { pub readonly review: Review }
  claim is_complete(@review)

pub fn finish(review: Review) -> Mandate? {
  claim (result is not none) == is_complete(review)
  claim if result is some(mandate) { mandate.review == review }

  if find_blockers(review).is_empty() { Mandate { review } } else { none }
}

// The bands from the smallest amounts to the largest.
pub fn Mandate.bands(self) -> List<Band> {
  claim is_permutation(result, @review.bands)
  claim every at in 1..result.size { result[at - 1].span.first <= result[at].span.first }

  @review.bands.sorted_by(band => band.span.first)
}

// The brief's first rule, in terms of the limits as the secretary worded them.
pub proof fn each_amount_has_one_instruction(mandate: Mandate, amount: Int) {
  require 1 <= amount <= Int.max_value()
  claim mandate.review.draft.instructions.count(it => it.limits.include(amount)) == 1

  (bands, instructions) = (mandate.review.bands, mandate.review.draft.instructions)
  prove every size in 0..=bands.size {
    bands.map(band => band.span)[..size].count(span => span.has(amount))
      == instructions[..size].count(it => it.limits.include(amount))
  }
}

// The cooperative is never locked out of its money, and the branch never pays without a signature.
pub proof fn each_amount_can_be_paid(mandate: Mandate, amount: Int, everyone: [Int]) {
  require amount >= 1 and every place in 0..mandate.review.roster.size { everyone.has(place) }
  claim mandate.review.decide(amount, everyone) is :pay(_, _)
  claim mandate.review.decide(amount, []) is :refuse(_)
}
