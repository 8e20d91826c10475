// Explains a verdict on a payment, for the secretary and for the branch.
import ./direction { isolated }
import ./lists
import ./rules/payees { Payee, anyone_else }
import ./rules/payments { Terms, terms_for }
import ./rules/refusals { completions, reason_for }
import ./rules/review { Review, Verdict }
import ./rules/signing { Group, Rule }
import ./words

pub table heading(verdict: Verdict) -> Str {
  :pay(_, _) => "Pay"
  :refuse(_) => "Refuse"
  else       => "The branch can't tell"
}

pub fn explain(
  review: Review,
  verdict: Verdict,
  people: [Int],
  payee: Payee = anyone_else,
) -> Text {
  band = match verdict {
    :pay(at, _) | :refuse(at) => review.bands[at]
    :uncovered => return "No instruction covers this amount."
    :overlapping => return "More than one instruction covers this amount."
  }

  terms = terms_for(review.roster, band, payee)
  counted = people.filter(person => not terms.aside.has(person))
  outcome = if verdict is :pay(_, group) {
    acceptance(review, group, counted)
  } else if people.is_empty() {
    "Nobody has signed."
  } else if terms.groups.is_empty() and not band.groups.is_empty() {
    "No group of officers can pay this amount to {isolated(payee.name)}."
  } else {
    refusal(review, band.instruction.rule, terms, counted)
  }

  stand_in = if terms.stand_in is not none { "The stand-in applies. " } else { "" }
  uncounted(review, people.filter(person => terms.aside.has(person))) + stand_in + outcome
}

fn uncounted(review: Review, people: [Int]) -> Text {
  match people.size {
    0 => ""
    1 => "{words.officers(review, people)} stands aside, so that signature doesn't count. "
    else => "{words.officers(review, people)} stand aside, so those signatures don't count. "
  }
}

fn acceptance(review: Review, group: Group, people: [Int]) -> Text {
  capacities = group.way.seats.map(seat => match seat {
    :office(title) => "as {isolated(title)}"
    :anyone => "as an officer"
    :person(_) => "by name"
  })

  spare = people.filter(person => not group.signers.has(person))
  text = "Signed by {lists.of_names_with(review.names_at(group.signers), capacities)}."
  if spare.is_empty() {
    text
  } else {
    "{text} It doesn't need {words.officers(review, spare, last_link: "or")}."
  }
}

fn refusal(review: Review, rule: Rule, terms: Terms, people: [Int]) -> Text {
  applied = if terms.stand_in is some(way) { Rule { ..rule, ways: [way] } } else { rule }
  reason = match reason_for(review.roster, applied, people) {
    :relatives => "Relatives may not sign together. "
    :two_offices(person, offices) => "{words.officer_at(review, person)} is {lists.of_things(offices.map(isolated))}, but counts once. "
    :short => ""
  }

  reason + what_is_missing(review, completions(terms.groups, people))
}

fn what_is_missing(review: Review, options: [List<Int>]) -> Text {
  first = options.first() else return "No group of officers can sign for this amount."
  if first.size == 1 {
    anyone_of = review.people(place => options.any(more => more.has(place)))
    return "It also needs {words.officers(review, anyone_of, last_link: "or")}."
  }

  if options.size == 1 {
    return "It needs at least {words.number(first.size)} more: {words.officers(review, first)}."
  }

  "It needs at least {words.number(first.size)} more, such as {words.officers(review, first)}."
}
