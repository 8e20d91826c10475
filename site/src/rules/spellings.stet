// Spellings that read the same are one island, or one office. The other rules compare them exactly,
// so a review begins by giving each just one.
import ./committee { Committee, Name, Officer }
import ./draft { Details, Draft, Instruction }
import ./names { Spellings, distinct, is_same_name, respelled, retyped }
import ./signing { Rule, Seat, Way }

// Two drafts differ in nothing but how their islands and offices are spelled.
pub spec fn are_alike(one: Draft, other: Draft) -> Bool {
  (home, other_home) = (one.details.home_island, other.details.home_island)
  Details { ..one.details, home_island: other_home } == other.details
    and is_same_name(home, other_home)
    and (home == "") == (other_home == "")
    and one.committee.ties == other.committee.ties
    and one.payees == other.payees
    and one.committee.officers.size == other.committee.officers.size
    and (every at, officer in one.committee.officers {
      officers_are_alike(officer, other.committee.officers[at])
    })
    and one.instructions.size == other.instructions.size
    and every at, it in one.instructions {
      it.id == other.instructions[at].id
        and it.limits == other.instructions[at].limits
        and rules_are_alike(it.rule, other.instructions[at].rule)
    }
}

pub spec fn officers_are_alike(one: Officer, other: Officer) -> Bool {
  one.id == other.id
    and one.name == other.name
    and is_same_name(one.island, other.island)
    and (every title in one.offices { other.offices.any(it => is_same_name(it, title)) })
    and (every title in other.offices { one.offices.any(it => is_same_name(it, title)) })
}

pub spec fn rules_are_alike(one: Rule, other: Rule) -> Bool {
  one.bars_relatives == other.bars_relatives
    and one.aside == other.aside
    and (match (one.stand_in, other.stand_in) {
      (some(way), some(other_way)) => ways_are_alike(way, other_way)
      else => one.stand_in is none and other.stand_in is none
    })
    and one.ways.size == other.ways.size
    and every at, way in one.ways { ways_are_alike(way, other.ways[at]) }
}

pub spec fn ways_are_alike(one: Way, other: Way) -> Bool {
  one.seats.size == other.seats.size and every at, seat in one.seats {
    match (seat, other.seats[at]) {
      (:office(title), :office(other_title)) => is_same_name(title, other_title)
      else => seat == other.seats[at]
    }
  }
}

// Comparing exactly is enough to tell who lives on the home island, and who holds an office that an
// instruction asks for.
pub spec fn has_one_spelling(draft: Draft) -> Bool {
  every officer in draft.committee.officers {
    (if draft.details.home_island != "" { is_exact(officer.island, draft.details.home_island) })
      and (every other in draft.committee.officers { is_exact(officer.island, other.island) })
      and every it in draft.instructions { is_exact_in(officer, it.rule) }
  }
}

pub spec fn is_exact_in(officer: Officer, rule: Rule) -> Bool {
  (every way in rule.ways { is_exact_in_way(officer, way) })
    and if rule.stand_in is some(way) { is_exact_in_way(officer, way) }
}

pub spec fn is_exact_in_way(officer: Officer, way: Way) -> Bool {
  every seat in way.seats {
    if seat is :office(title) {
      every held in officer.offices { is_exact(held, title) }
    }
  }
}

pub spec fn is_exact(one: Str, other: Str) -> Bool {
  is_same_name(one, other) returns _ and is_same_name(one, other) == (one == other)
}

proof fn kept_names_are_exact(spellings: Spellings) {
  claim every one: Text {
    every other: Text {
      if spellings.knows(one) and spellings.keeps(one) and spellings.keeps(other) {
        is_exact(one, other)
      }
    }
  }
}

// Each island and office is spelled as the first officer who has it spells it, unless a new
// spelling is given for it.
pub fn with_one_spelling(
  draft: Draft,
  new_islands: [Text] = [],
  new_offices: [Text] = [],
) -> Draft {
  claim are_alike(draft, result) and has_one_spelling(result)

  (officers, home) = (draft.committee.officers, draft.details.home_island)
  islands = Spellings(new_islands.list() + officers.map(officer => Text(officer.island)))
  offices = Spellings(new_offices.list() + offices_in(draft))
  proof kept_names_are_exact(islands)
  proof kept_names_are_exact(offices)
  Draft {
    details: Details {
      ..draft.details,
      home_island: if home == "" { "" } else { islands.of(home) },
    },
    committee: Committee {
      officers: officers.map(officer => spell_officer(officer, islands, offices)),
      ties: copy draft.committee.ties,
    },
    instructions: draft.instructions.map(it => Instruction {
      ..it,
      rule: spell_rule(it.rule, offices),
    }),
    payees: copy draft.payees,
  }
}

// Retyping the home island corrects its spelling everywhere. Any other takes the spelling in use.
pub fn set_home_island(edit draft: Draft, typed: Text) {
  new_islands = retyped([typed], [draft.details.home_island])
  draft.details.home_island = respelled(typed, draft.committee.officers.map(it => Text(it.island)))
  draft = with_one_spelling(draft, new_islands: new_islands)
}

// The offices that someone holds, and then those that an instruction asks for.
pub fn offices_in(draft: Draft) -> List<Text> {
  claim every officer in draft.committee.officers {
    every title in officer.offices { result.has(title) }
  }

  seats = draft.instructions.flat_map(it => it.rule.all_ways().flat_map(way => way.seats))
  draft.committee.officers.flat_map(officer => officer.offices)
    + seats.filter_map(seat => if seat is :office(title) { title } else { none })
}

fn spell_officer(officer: Officer, islands: Spellings, offices: Spellings) -> Officer {
  proved require islands.knows(officer.island)
  proved require every title in officer.offices { title == "" or offices.knows(title) }
  claim officers_are_alike(officer, result)
  claim islands.knows(result.island) and islands.keeps(result.island)
  claim every title in result.offices { offices.knows(title) and offices.keeps(title) }

  Officer {
    ..officer,
    island: Name(islands.of(officer.island)),
    offices: distinct(officer.offices.map(title => offices.of(title))),
  }
}

fn spell_rule(rule: Rule, offices: Spellings) -> Rule {
  claim rules_are_alike(rule, result)
  claim every way in result.ways { is_spelled(way, offices) }
  claim if result.stand_in is some(way) { is_spelled(way, offices) }

  Rule {
    ..rule,
    ways: rule.ways.map(way => spell_way(way, offices)),
    stand_in: rule.stand_in.map(way => spell_way(way, offices)),
  }
}

spec fn is_spelled(way: Way, offices: Spellings) -> Bool {
  every seat in way.seats {
    if seat is :office(title) { offices.keeps(title) }
  }
}

fn spell_way(way: Way, offices: Spellings) -> Way {
  claim ways_are_alike(way, result) and is_spelled(result, offices)

  Way { seats: way.seats.map(seat => spell_seat(seat, offices)) }
}

fn spell_seat(seat: Seat, offices: Spellings) -> Seat {
  if seat is :office(title) { :office(offices.of(title)) } else { seat }
}
