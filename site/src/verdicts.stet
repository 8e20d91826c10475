// Explains a verdict on a payment, for the secretary and for the branch.
import ./rules/refusals { completions, reason_for }
import ./rules/review { Band, Review, Verdict }
import ./rules/signing { Group }
import ./words

pub table heading(verdict: Verdict) -> Str {
  :pay(_, _) => "Pay"
  :refuse(_) => "Refuse"
  else       => "The branch can't tell"
}

pub fn explain(review: Review, verdict: Verdict, people: [Int]) -> Text {
  match verdict {
    :pay(_, group) => acceptance(review, group, people)
    :refuse(at) => refusal(review, review.bands[at], people)
    :uncovered => "No instruction covers this amount."
    :overlapping => "More than one instruction covers this amount."
  }
}

fn acceptance(review: Review, group: Group, people: [Int]) -> Text {
  roles = List.filled_by(group.signers.size, at => {
    name = review.officer(group.signers[at]).name
    match group.way.seats[at] {
      :office(title) => "{name} as {title}"
      :anyone => "{name} as an officer"
      :person(_) => "{name} by name"
    }
  })

  spare = people.filter(person => not group.signers.has(person))
  text = "Signed by {words.series(roles)}."
  if spare.is_empty() {
    text
  } else {
    "{text} It doesn't need {words.names(review, spare, last_link: "or")}."
  }
}

fn refusal(review: Review, band: Band, people: [Int]) -> Text {
  if people.is_empty() { return "Nobody has signed." }
  reason = match reason_for(review.roster, band.instruction.rule, people) {
    :relatives => "Relatives may not sign together. "
    :two_offices(person, offices) =>
      "{review.officer(person).name} is {words.series(offices)}, but counts once. "
    :short => ""
  }

  reason + what_is_missing(review, completions(band, people))
}

fn what_is_missing(review: Review, options: [List<Int>]) -> Text {
  first = options.first() else return "No group of officers can sign for this amount."
  if first.size == 1 {
    anyone_of = review.people(place => options.any(more => more.has(place)))
    return "It also needs {words.names(review, anyone_of, last_link: "or")}."
  }

  if options.size == 1 {
    return "It needs at least {words.number(first.size)} more: {words.names(review, first)}."
  }

  "It needs at least {words.number(first.size)} more, such as {words.names(review, first)}."
}
