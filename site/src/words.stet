// Puts amounts, people and rules into plain English.
import ./direction { isolated }
import ./lists
import ./rules/amounts { Span }
import ./rules/committee { Committee }
import ./rules/lines { Line }
import ./rules/review { Review }
import ./rules/signing { Rule, Seat, Way }

// A sign such as £ touches its figures, and a code such as FJD doesn't.
pub fn money(currency: Str, amount: Int) -> Text {
  is_code = currency.bytes.last() is some('a'..='z' | 'A'..='Z')
  "{currency}{if is_code { " " } else { "" }}{amount.with_commas()}"
}

pub fn span(currency: Str, amounts: Span) -> Text {
  first = money(currency, amounts.first)
  if amounts.is_empty() { return "no amount" }
  match amounts.last {
    none => if amounts.first == 1 { "any amount" } else { "{first} or more" }
    some(last) if last == amounts.first => "exactly {first}"
    some(last) => "{first} to {money(currency, last)}"
  }
}

pub table number(n: Int) -> Str {
  0    => "no"
  1    => "one"
  2    => "two"
  3    => "three"
  4    => "four"
  5    => "five"
  else => "several"
}

pub fn signatures(count: Int) -> Text {
  "{number(count)} {if count == 1 { "signature" } else { "signatures" }}"
}

// One officer, by their place in the roster.
pub fn officer_at(review: Review, place: Int) -> Text { isolated(review.officer(place).name) }

// One officer, by an id that may have outlasted them.
pub fn officer_with_id(committee: Committee, id: Str) -> Text {
  found = committee.find(id) else return "a former officer"
  isolated(found.name)
}

// The officers at these places, as in "Ana Leask and Bo Tait".
pub fn officers(review: Review, places: [Int], last_link: Str = "and") -> Text {
  lists.of_names(review.names_at(places), last_link: last_link)
}

// The payees at these positions, as in "Ana Leask or Sea Spray".
pub fn payees(review: Review, places: [Int], last_link: Str = "or") -> Text {
  lists.of_names(places.map(place => Text(review.payees[place].name)), last_link: last_link)
}

// Officers who sign together, as in "Ana Leask + Bo Tait".
pub fn signers(review: Review, places: [Int]) -> Text { lists.of_signers(review.names_at(places)) }

// Many groups at once, as in "Ana Leask + any two of Bo Tait, Cal Reid and Dee Nair".
pub fn line(review: Review, groups: Line) -> Text {
  choice = "{number(groups.count)} of {officers(review, groups.choices)}"
  if groups.required.is_empty() { return "Any {choice}" }
  "{signers(review, groups.required)} + any {choice}"
}

pub fn rule(committee: Committee, signing: Rule) -> Text {
  signing.ways.map(it => way(committee, it)).join("; or ")
}

// Seats that are alike are counted together, as in "the Treasurer plus any two Committee members".
// Seats that anyone may fill come last, since they're for other people than those already named.
pub fn way(committee: Committee, signing: Way) -> Text {
  var counts = Map<Seat, Int>()
  for seat in signing.seats.sorted_by(it => it == :anyone) { counts.get_or_insert(seat, 0) += 1 }
  text = counts.map((seat, count) => seats(committee, seat, count, counts.size > 1)).join(" plus ")
  if signing.seats.size == 1 { "{text} alone" } else { text }
}

pub fn seat(committee: Committee, one: Seat) -> Text { seats(committee, one, 1, false) }

fn seats(committee: Committee, seat: Seat, count: Int, has_others: Bool) -> Text {
  match seat {
    :anyone => any_of(count, if has_others { "other officer" } else { "officer" })
    :office(title) => {
      holders = committee.officers.count(it => it.offices.has(title))
      if count == 1 and holders <= 1 {
        "the {isolated(title)}"
      } else {
        any_of(count, isolated(title))
      }
    }
    :person(id) => List.filled(count, officer_with_id(committee, id)).join(" plus ")
  }
}

fn any_of(count: Int, title: Str) -> Text {
  if count == 1 { "any {title}" } else { "any {number(count)} {plural(title)}" }
}

fn plural(title: Str) -> Text {
  for link in [" of ", " at ", " for "] {
    if title.cut_text(link) is (head, some(tail)) { return "{plural(head)}{link}{tail}" }
  }

  for (one, many) in [("man", "men"), ("ry", "ries"), ("ty", "ties"), ("s", "ses")] {
    if title.strip_suffix(one) is some(stem) { return "{stem}{many}" }
  }

  "{title}s"
}
