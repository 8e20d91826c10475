// Changes to a draft's officers and their relationships.
import ./committee { Name, Officer, Side, Tie, are_family, max_officers, parts_no_relatives }
import ./draft { Details, Draft }
import ./entries { Refusal, checked_name }
import ./names {
  Spellings, capitalized, distinct, has_same_name, is_same_name, respelled, retyped, tidy,
}
import ./payees { Payee }
import ./spellings { are_alike, officers_are_alike, offices_in, with_one_spelling }

part officers_proof

const usual_offices: List<Text> = [
  "Chair", "Vice-chair", "Secretary", "Treasurer", "Committee member", "Manager",
]

// An officer's details, as they were typed.
pub data Entry { id: Text, name: Text = "", island: Text = "", offices: List<Text> = [] }

// Another tab may have changed the officer since their details were `opened`. Whatever this entry
// has left alone is as it's `saved` now, unless they're new or have been removed.
pub fn Entry.brought_up_to_date(self, opened: Entry, saved: Officer?) -> Entry {
  now = saved else return self
  kept = @offices.filter_map(title => up_to_date(title, opened.offices, now.offices))
  Entry {
    id: @id,
    name: if @name == opened.name { now.name } else { @name },
    island: up_to_date(@island, [opened.island], [now.island]) else now.island,
    offices: kept + now.offices.filter(title => not has_same_name(opened.offices, title)),
  }
}

// An island or an office in the entry, or none if another tab has taken it from the officer. It has
// the spelling that they have now, unless it was retyped.
fn up_to_date(entered: Text, opened: [Text], now: [Text]) -> Text? {
  current = now.first_where(it => is_same_name(it, entered))
  if not has_same_name(opened, entered) { return current else entered }
  if current is none or opened.has(entered) { current } else { entered }
}

// Adds the officer, or replaces the one who has this id. If their own island or office was retyped,
// its spelling is corrected everywhere.
pub fn save_officer(edit draft: Draft, entry: Entry) {
  spec was = old draft.committee.officers
  claim if fails { identical(draft, old draft) }
  claim are_alike(Draft { ..old draft, committee: draft.committee }, draft)
  claim draft.committee.ties == old draft.committee.ties
  claim draft.committee.officers.size >= was.size
  claim every at, officer in draft.committee.officers {
    if at < was.size {
      officers_are_alike(was[at], officer) or was[at].id == officer.id == entry.id
    } else {
      officer.id == entry.id
    }
  }

  claim if succeeds { draft.committee.officers.any(it => it.id == entry.id) }

  before = copy draft.committee.find(entry.id)
  enter_officer(edit draft, entry)
  if before is some(own) {
    draft = with_one_spelling(
      draft,
      new_islands: retyped([entry.island], [own.island]),
      new_offices: retyped(entry.offices, own.offices),
    )
  }
}

// Their island and offices take the spellings that are in use.
fn enter_officer(edit draft: Draft, entry: Entry) {
  spec was = old draft.committee.officers
  claim if fails { identical(draft, old draft) }
  claim draft.details == old draft.details and draft.instructions == old draft.instructions
  claim draft.payees == old draft.payees
  claim draft.committee.ties == old draft.committee.ties
  claim draft.committee.officers.size >= was.size
  claim every at, officer in draft.committee.officers {
    if at < was.size {
      was[at] == officer or was[at].id == officer.id == entry.id
    } else {
      officer.id == entry.id
    }
  }

  claim if succeeds { draft.committee.officers.any(it => it.id == entry.id) }

  others = draft.committee.officers.filter(officer => officer.id != entry.id)
  name = checked_name(entry.name, others, draft.payees)
  island = Name.of(respelled(entry.island, draft.islands())) else fail Refusal.no_island
  if others.size >= max_officers { fail Refusal.too_many }

  titles = known_offices(draft) + entry.offices.map(title => capitalized(tidy(title)))
  offices = distinct(entry.offices.map(title => respelled(title, titles)))
  officer = Officer { id: entry.id, name, island, offices }
  match draft.committee.officers.find_where(it => it.id == entry.id) {
    some(place) => draft.committee.officers[place] = officer
    none => draft.committee.officers.push(officer)
  }
}

// The offices that someone holds, those that an instruction asks for, and the usual ones.
pub fn known_offices(draft: Draft) -> List<Text> {
  Spellings(offices_in(draft) + usual_offices).all()
}

pub fn held_offices(draft: Draft) -> List<Text> {
  distinct(draft.committee.officers.flat_map(officer => officer.offices))
}

// A family doesn't end when one of them leaves office, so their relatives stay related. Nor does
// the home island move, so a blank one is filled in if it would.
pub fn remove_officer(edit draft: Draft, id: Str) {
  spec home_was = (old draft).home_island()
  claim draft.committee.officers == old draft.committee.officers.filter(it => it.id != id)
  claim draft.instructions == old draft.instructions
  claim draft.committee.officers.is_empty() or draft.home_island() == home_was
  claim draft.details
    == if draft.committee.officers.first() is some(first) and first.island != home_was {
      Details { ..old draft.details, home_island: home_was }
    } else {
      old draft.details
    }

  // Each payee stays, and loses just the connection to this officer.
  claim draft.payees.size == old draft.payees.size and every at, was in old draft.payees {
    draft.payees[at].id == was.id
      and draft.payees[at].name == was.name
      and draft.payees[at].connections == was.connections.filter(it => it != id)
  }

  // Relatives who were barred from signing together still are, and nobody else is.
  claim every one in draft.committee.officers {
    every other in draft.committee.officers {
      are_family(draft.committee.ties, one.id, other.id)
        == are_family(old draft.committee.ties, one.id, other.id)
    }
  }

  home = draft.home_island()
  draft.payees =
    draft.payees.map(it => Payee { ..it, connections: it.connections.filter(other => other != id) })
  draft.committee.ties = ties_without(draft.committee.ties, id)
  draft.committee.officers.retain(officer => officer.id != id)
  if not draft.committee.officers.is_empty() and draft.home_island() != home {
    draft.details.home_island = home
  }
}

// Each of this person's relatives is tied to the next in their place.
fn ties_without(ties: [Tie], id: Str) -> List<Tie> {
  claim every one: Text {
    every other: Text {
      if one != id and other != id {
        are_family(result, one, other) == are_family(ties, one, other)
      }
    }
  }

  relatives = ties.filter_map(tie => other_end(tie, id))
  var kept = ties.filter(tie => other_end(tie, id) is none)
  for at in 1..relatives.size {
    invariant is_bridged(ties, id, relatives, at, kept)

    (one, other) = (relatives[at - 1], relatives[at])
    if one != other and not kept.any(tie => other_end(tie, one) == other) {
      kept.push(Tie { one, kinship: :relative, other })
    }
  }

  prove every one: Text {
    every other: Text {
      if one != id and other != id { are_family(kept, one, other) == are_family(ties, one, other) }
    }
  } by {
    families_are_kept(ties, id, relatives, kept, one, other)
  }

  kept
}

// Two people have one relationship, so this replaces any that they had.
pub fn add_tie(edit draft: Draft, tie: Tie) {
  claim every it: Tie {
    draft.committee.ties.has(it)
      == if (it.one, it.other) == (tie.one, tie.other)
          or (it.other, it.one) == (tie.one, tie.other) {
            it == tie
          } else {
            (old draft.committee.ties).has(it)
          }
  }

  draft.committee.ties.retain(it => other_end(it, tie.one) != tie.other)
  draft.committee.ties.push(tie)
}

fn other_end(tie: Tie, id: Str) -> Text? {
  if tie.one == id { tie.other } else if tie.other == id { tie.one } else { none }
}
