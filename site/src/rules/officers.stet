// Changes to a draft's officers and their relationships.
import ./committee { Name, Officer, Tie, max_officers }
import ./draft { Draft }
import ./names { capitalized, distinct, is_same_name, respelled, tidy }

const usual_offices: List<Text> = [
  "Chair", "Vice-chair", "Secretary", "Treasurer", "Committee member", "Manager",
]

// An officer's details, as they were typed.
pub data Entry { id: Text, name: Text = "", island: Text = "", offices: List<Text> = [] }

pub type Refusal = no_name | name_taken(Text) | no_island | too_many

// Adds the officer, or replaces the one who has this id.
pub fn save_officer(edit draft: Draft, entry: Entry) {
  others = draft.committee.officers.filter(officer => officer.id != entry.id)
  name = Name.of(tidy(entry.name)) else fail Refusal.no_name
  if others.first_where(officer => is_same_name(officer.name, name)) is some(namesake) {
    fail Refusal.name_taken(namesake.name)
  }

  islands = others.map(officer => Text(officer.island)) + [draft.details.home_island]
  island = Name.of(respelled(entry.island, islands)) else fail Refusal.no_island
  if others.size >= max_officers { fail Refusal.too_many }

  titles = known_offices(draft) + entry.offices.map(title => capitalized(tidy(title)))
  offices = distinct(entry.offices.map(title => respelled(title, titles)))
  officer = Officer { id: entry.id, name, island, offices }
  match draft.committee.officers.find_where(it => it.id == entry.id) {
    some(place) => draft.committee.officers[place] = officer
    none => draft.committee.officers.push(officer)
  }
}

// The offices that someone holds, those that an instruction asks for, and the usual ones.
pub fn known_offices(draft: Draft) -> List<Text> {
  var asked_for = List<Text>()
  for seat in draft.instructions.flat_map(it => it.rule.ways.flat_map(way => way.seats)) {
    if seat is :office(title) { asked_for.push(title) }
  }

  distinct(held_offices(draft) + asked_for + usual_offices)
}

pub fn held_offices(draft: Draft) -> List<Text> {
  distinct(draft.committee.officers.flat_map(officer => officer.offices))
}

// A family doesn't end when one of them leaves office, so their relatives stay related.
pub fn remove_officer(edit draft: Draft, id: Str) {
  relatives = distinct(draft.committee.ties.filter_map(tie => other_end(tie, id)))
  draft.committee.ties.retain(tie => other_end(tie, id) is none)
  draft.committee.officers.retain(officer => officer.id != id)
  for at in 1..relatives.size {
    (one, other) = (relatives[at - 1], relatives[at])
    if not draft.committee.ties.any(tie => other_end(tie, one) == other) {
      draft.committee.ties.push(Tie { one, kinship: :relative, other })
    }
  }
}

// Two people have one relationship, so this replaces any that they had.
pub fn add_tie(edit draft: Draft, tie: Tie) {
  draft.committee.ties.retain(it => other_end(it, tie.one) != tie.other)
  draft.committee.ties.push(tie)
}

fn other_end(tie: Tie, id: Str) -> Text? {
  if tie.one == id { tie.other } else if tie.other == id { tie.one } else { none }
}
