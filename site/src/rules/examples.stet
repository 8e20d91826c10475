// Worked examples for the branch. The search here only chooses which payments are worth showing.
// Each verdict comes from `Review.decide`, so a poor choice could be dull, but not wrong.
import ./amounts { Span }
import ./exceptions { exceptions }
import ./groups { smallest_groups }
import ./payees { Payee, anyone_else }
import ./refusals { reason_for }
import ./review { Band, Review, Verdict }
import ./signing { Group, Rule, has_one_among }

data Payment { amount: Int, people: List<Int>, payee: Payee = anyone_else }
pub data Example { amount: Int, people: List<Int>, payee: Payee, verdict: Verdict }

// Payments at the band's two ends that should be made, then some near misses, and then any that
// name a payee.
pub fn worked_examples(review: Review, band: Band) -> List<Example> {
  claim every example in result {
    example.verdict == review.decide(example.amount, example.people, payee: example.payee)
  }

  claim if not band.span.is_empty() {
    every example in result { band.span.has(example.amount) }
  }

  (accepted(band) + refused(review, band) + to_payees(review, band)).map(payment => Example {
    amount: payment.amount,
    people: payment.people,
    payee: payment.payee,
    verdict: review.decide(payment.amount, payment.people, payee: payment.payee),
  })
}

fn accepted(band: Band) -> List<Payment> {
  claim if not band.span.is_empty() {
    every it in result { band.span.has(it.amount) }
  }

  first = band.groups.first() else return []
  last = band.groups[band.groups.size - 1]
  lowest = Payment { amount: band.span.first, people: first.signers }
  highest = Payment { amount: band.span.last else middle(band.span), people: last.signers }
  if lowest == highest { [lowest] } else { [lowest, highest] }
}

// One of each kind of mistake that a clerk could make in this band.
fn refused(review: Review, band: Band) -> List<Payment> {
  claim if not band.span.is_empty() {
    every it in result { band.span.has(it.amount) }
  }

  var found = List<Payment>()
  if just_over_the_limit(review, band) is some(people) {
    found.push(Payment { amount: band.span.first, people })
  }

  for people in [counted_twice(review, band), barred(review, band), wrong_people(review, band)] {
    if people is some(them) and not found.any(it => it.people.sorted() == them.sorted()) {
      found.push(Payment { amount: middle(band.span), people: them })
    }
  }

  if found.is_empty() and band.groups.first() is some(group) {
    found.push(Payment { amount: middle(band.span), people: group.signers[1..] })
  }

  found
}

// If someone who stands aside is in a group, there's a payment that's refused for that reason, and
// one that's made without them. Payees who use the stand-in are tried first.
fn to_payees(review: Review, band: Band) -> List<Payment> {
  claim if not band.span.is_empty() {
    every it in result { band.span.has(it.amount) }
  }

  affected = exceptions(review, band)
    .filter(it => it.terms.groups != band.groups and not it.terms.groups.is_empty())
    .sorted_by(it => it.terms.stand_in is none)
  first = affected.first() else return []
  amount = middle(band.span)
  paid = Payment {
    amount,
    people: first.terms.groups[0].signers,
    payee: review.payees[first.payees[0]],
  }

  // A lenient stand-in can accept what's left of every group, and then there's no such refusal.
  for exception in affected {
    if band.groups.first_where(it => not has_one_among(exception.terms.groups, it.signers))
        is some(group) {
      return [
        Payment { amount, people: group.signers, payee: review.payees[exception.payees[0]] },
        paid,
      ]
    }
  }

  [paid]
}

// People who could have signed for one less.
fn just_over_the_limit(review: Review, band: Band) -> List<Int>? {
  below = try review.bands.first_where(other => other.span.has(band.span.first - 1))
  first_refused(band, below.groups)
}

fn counted_twice(review: Review, band: Band) -> List<Int>? {
  for group in band.groups {
    for gone in group.signers {
      people = group.signers.filter(signer => signer != gone)
      if reason_for(review.roster, band.instruction.rule, people) is :two_offices(_, _) {
        return people
      }
    }
  }

  none
}

// People who could have signed if they weren't related.
fn barred(review: Review, band: Band) -> List<Int>? {
  if not band.instruction.rule.bars_relatives { return none }
  first_refused(band, smallest_groups(review.roster, Rule {
    ..band.instruction.rule,
    bars_relatives: false,
  }))
}

// Enough people, one of whom doesn't hold the right office.
fn wrong_people(review: Review, band: Band) -> List<Int>? {
  group = try band.groups.first()
  for outsider in review.people(place => not group.signers.has(place)) {
    people = group.signers[1..].list() + [outsider]
    if not has_one_among(band.groups, people) { return people }
  }

  none
}

fn first_refused(band: Band, groups: [Group]) -> List<Int>? {
  group = try groups.first_where(it => not has_one_among(band.groups, it.signers))
  group.signers
}

// An amount well inside the span, which is a round number if there's room for one.
fn middle(span: Span) -> Int {
  claim span.is_empty() or span.has(result)

  exact = (span.first + (span.last else max(span.first * 4, 2000))) / 2
  var unit = 1
  while unit * 100 <= exact { unit *= 10 }
  rounded = exact - exact % unit
  if span.has(rounded) { rounded } else { exact }
}
