// Explains each blocker and warning to the secretary.
import ./direction { isolated }
import ./lists
import ./rules/amounts { Span }
import ./rules/mandate { Blocker }
import ./rules/names { capitalized }
import ./rules/payee_warnings { Concern, terms_by_band }
import ./rules/payees { anyone_else }
import ./rules/payments { Terms, ordinary_terms, unpayable }
import ./rules/reliance { fewest_signatures, indispensable }
import ./rules/repairs { Repair }
import ./rules/review { Band, Review }
import ./rules/signing { Group, Rule, Way, may_fill }
import ./rules/groups { smallest_groups }
import ./rules/warnings { Warning, bypassed_band, bypassing_groups, family_groups, sole_signers }
import ./words

pub data Finding { title: Text, detail: Text }

pub const why_reserved = "The mandate uses “{anyone_else.name}” for every payee that it doesn't name, so the branch couldn't tell who was meant. Use another name."

pub fn for_blocker(review: Review, blocker: Blocker) -> Finding {
  currency = review.draft.details.currency
  match blocker {
    :gap(span) => Finding {
      title: if review.bands.is_empty() {
        "There are no instructions yet"
      } else {
        "Nothing covers {words.span(currency, span)}"
      },
      detail: "The branch wouldn't know whose signatures to ask for.",
    }
    :overlap(stretch) => Finding {
      title: "Instructions overlap for {words.span(currency, stretch.span)}",
      detail: "The branch wouldn't know whether to follow instruction {lists.of_things(stretch.covered_by.map(at => "{at + 1}"), last_link: "or")}.",
    }
    :backward(at) => Finding {
      title: "Instruction {at + 1} covers no amount",
      detail: "There's no whole amount between its lower and its upper limit.",
    }
    :unsignable(at) => {
      rule = review.bands[at].instruction.rule
      Finding {
        title: "Nobody can sign under instruction {at + 1}",
        detail: rule.ways.map(way => why_unfilled(review, way)).join(" "),
      }
    }
    :former_officer(at) => Finding {
      title: "Instruction {at + 1} names someone who is no longer an officer",
      detail: "The branch might still accept their signature. Choose someone else, or remove that way of signing.",
    }
    :unpayable(at) => no_group(review, review.bands[at])
    :unconnected(at) => Finding {
      title: "{words.payees(review, [at])} is connected to no officer",
      detail: "Nobody would stand aside from a payment to them. Connect them to an officer, or remove them from the payees.",
    }
    :namesake(:payee, at) => Finding {
      title: "Two payees are called {words.payees(review, [at])}",
      detail: "The branch couldn't tell who stands aside. Every officer is a payee already, so remove one entry, or add something that tells them apart.",
    }
    :namesake(:officer, at) => Finding {
      title: "Two officers are called {words.officer_at(review, at)}",
      detail: "If they're one person, who could then sign twice, remove one entry and give the other all their offices. If not, add something that tells them apart.",
    }
    :reserved_name(role, at) => Finding {
      title: "{capitalized(role.article)} {role.name} can't be called {words.payees(review, [at])}",
      detail: why_reserved,
    }
    :no_name => Finding {
      title: "The cooperative has no name",
      detail: "The mandate has to say whose it is.",
    }
  }
}

fn no_group(review: Review, band: Band) -> Finding {
  payees = words.payees(review, unpayable(review.roster, band, review.payees))
  remedy = match band.instruction.rule.stand_in {
    none => "Add a stand-in, or another way to sign."
    some(way) if band.stand_ins.is_empty() =>
      "Its stand-in can't be used. {why_unfilled(review, way)}"
    some(_) => "So has every group for its stand-in."
  }

  Finding {
    title: if band.span.is_empty() {
      "Nobody can pay {payees}"
    } else {
      "Nobody can pay {amounts(review, band.span)} to {payees}"
    },
    detail: "Every group under instruction {band.number} has someone in it who stands aside. {remedy}",
  }
}

pub fn for_warning(review: Review, warning: Warning) -> Finding {
  match warning {
    :one_person(at) => one_person(review, ordinary_terms(review.bands[at]))
    :shortcut(at, lower) =>
      shortcut(review, ordinary_terms(review.bands[at]), ordinary_terms(review.bands[lower]))
    :one_family(at) => one_family(review, ordinary_terms(review.bands[at]))
    :crossing(at) => crossing(review, ordinary_terms(review.bands[at]))
    :idle_way(at, way) => Finding {
      title: "One way to sign for {amounts(review, review.bands[at].span)} can't be used",
      detail: why_unfilled(review, review.bands[at].instruction.rule.ways[way]),
    }
    :idle_stand_in(at) => {
      way = review.bands[at].instruction.rule.stand_in else panic("the warning is about a stand-in")
      Finding {
        title: "The stand-in for {amounts(review, review.bands[at].span)} can't be used",
        detail: why_unfilled(review, way),
      }
    }
    :for_payees(at, concern, named) => for_payees(review, at, concern, named)
  }
}

// Payees for whom the reason is the same are put together.
fn for_payees(review: Review, at: Int, concern: Concern, named: [Int]) -> Finding {
  var reasons = Map<Text, List<Int>>()
  for place in named {
    reason = reason_in(review, terms_by_band(review, review.payees[place]), at, concern)
    reasons.get_or_insert(reason, []).push(place)
  }

  payees = words.payees(review, named)
  payments = "{amounts(review, review.bands[at].span)} to {payees}"
  Finding {
    title: match concern {
      :one_person => "One person can pay {payments}"
      :shortcut => "Some people can pay more to {payees}, but not less"
      :one_family => "One family can pay {payments}"
      :crossing => "Paying {payments} depends on a boat"
      :fewer_signatures => "Paying {payments} takes fewer signatures"
    },
    detail: reasons
      .map((reason, places) => if reasons.size == 1 {
        reason
      } else {
        "To {words.payees(review, places)}: {reason}"
      })
      .join(" "),
  }
}

fn reason_in(review: Review, by_band: [Terms], at: Int, concern: Concern) -> Text {
  terms = by_band[at]
  match concern {
    :one_person => one_person(review, terms).detail
    :shortcut => {
      lower = bypassed_band(by_band, terms) else panic("a shortcut gets past some band")
      shortcut(review, terms, by_band[lower]).detail
    }
    :one_family => one_family(review, terms).detail
    :crossing => crossing(review, terms).detail
    :fewer_signatures => "The stand-in takes {words.signatures(fewest_signatures(terms.groups))}, where the band takes {words.number(fewest_signatures(review.bands[at].groups))}."
  }
}

fn one_family(review: Review, terms: Terms) -> Finding {
  Finding {
    title: "One family can pay {amounts(review, terms.span)}",
    detail: "{some_groups(review, family_groups(review.roster, terms.groups))} can sign with nobody from outside their family.",
  }
}

fn one_person(review: Review, terms: Terms) -> Finding {
  Finding {
    title: "One person can pay {amounts(review, terms.span)}",
    detail: "{words.officers(review, sole_signers(terms.groups), last_link: "or")} can sign alone, with no upper limit.",
  }
}

fn shortcut(review: Review, higher: Terms, lower: Terms) -> Finding {
  (fewer, more) = (fewest_signatures(higher.groups), fewest_signatures(lower.groups))
  if fewer < more {
    return Finding {
      title: "A larger payment needs fewer signatures",
      detail: "Paying {amounts(review, higher.span)} takes {words.signatures(fewer)}, but paying {amounts(review, lower.span)} takes {words.number(more)}.",
    }
  }

  Finding {
    title: "Some people can pay more, but not less",
    detail: "{some_groups(review, bypassing_groups(higher, lower))} can pay {amounts(review, higher.span)}, but would need more signatures for {amounts(review, lower.span)}.",
  }
}

fn crossing(review: Review, terms: Terms) -> Finding {
  home = review.draft.home_island()
  away =
    indispensable(terms.groups).map(place => review.officer(place)).filter(it => it.island != home)
  needed = if away.is_empty() {
    "someone from another island"
  } else {
    lists.of_names_with(away.map(it => Text(it.name)), away.map(it => "from {isolated(it.island)}"))
  }

  Finding {
    title: "Paying {amounts(review, terms.span)} depends on a boat",
    detail: "The officers on {isolated(home)} can't sign by themselves. Every group needs {needed}.",
  }
}

// Says why no group of officers can sign in this way.
fn why_unfilled(review: Review, way: Way) -> Text {
  if review.roster.is_empty() { return "There are no officers yet." }
  for seat in way.seats {
    if review.roster.any(member => may_fill(member.officer, seat)) { continue }
    return if seat is :office(title) {
      "Nobody holds the office of {isolated(title)}."
    } else {
      "It names someone who is no longer an officer."
    }
  }

  asked = capitalized(words.way(review.draft.committee, way))
  if smallest_groups(review.roster, Rule { ways: [way], bars_relatives: false }).is_empty() {
    "“{asked}” takes {words.number(way.seats.size)} different people, and nobody can sign twice."
  } else {
    "Every group for “{asked}” has relatives in it, who may not sign together."
  }
}

fn amounts(review: Review, span: Span) -> Text { words.span(review.draft.details.currency, span) }

// Names a few of the groups, and counts the rest.
fn some_groups(review: Review, groups: [Group]) -> Text {
  few = groups.first_items(if groups.size > 3 { 2 } else { 3 })
  lists.of_groups(few.map(it => review.names_at(it.signers)), groups.size - few.size)
}

// What a repair's button says.
pub fn for_repair(review: Review, repair: Repair) -> Text {
  currency = review.draft.details.currency
  match repair {
    :end_at(at, some(last)) => "End instruction {at + 1} at {words.money(currency, last)}"
    :end_at(at, none) => "Take the upper limit off instruction {at + 1}"
    :start_at(at, first) => "Start instruction {at + 1} at {words.money(currency, first)}"
    :cover(span) => "Add an instruction for {words.span(currency, span)}"
    :bar_relatives(at) => "Bar relatives in instruction {at + 1}"
  }
}
