// Those whom an officer has an interest in paying, and changes to them.
import json { Json }
import ./committee { Name, Officer }
import ./draft { Draft }
import ./entries { Refusal, checked_name }

// Besides the officers.
pub const max_payees = 12

// `connections` has the ids of officers.
pub data Payee is Json { key id: Text, name: Name, connections: List<Text> }

// Stands for everyone who isn't among the draft's payees.
pub const anyone_else = Payee { id: "", name: "Anyone else", connections: [] }

pub fn as_payee(officer: Officer) -> Payee {
  Payee { id: officer.id, name: officer.name, connections: [officer.id] }
}

// Every officer is a payee, connected to themself. They come first, in their own order.
pub spec fn are_payees_of(draft: Draft, payees: [Payee]) -> Bool {
  officers = draft.committee.officers
  payees.size == officers.size + draft.payees.size
    and (every at, officer in officers {
      payees[at].id == officer.id
        and payees[at].name == officer.name
        and payees[at].connections == [officer.id]
    })
    and every at, payee in draft.payees { payees[officers.size + at] == payee }
}

pub fn all_payees(draft: Draft) -> List<Payee> {
  claim are_payees_of(draft, result)

  draft.committee.officers.map(as_payee) + draft.payees
}

// A payee's details, as they were entered.
pub data Entry { id: Text, name: Text = "", connections: List<Text> = [] }

// Another tab may have changed the payee since their details were `opened`. Whatever this entry has
// left alone is as it's `saved` now, unless they're new or have been removed.
pub fn Entry.brought_up_to_date(self, opened: Entry, saved: Payee?) -> Entry {
  now = saved else return self
  added = @connections.filter(id => not opened.connections.has(id))
  kept = now.connections.filter(id => @connections.has(id) or not opened.connections.has(id))
  Entry {
    id: @id,
    name: if @name == opened.name { now.name } else { @name },
    connections: kept + added,
  }
}

// Adds the payee, or replaces the one who has this id.
pub fn save_payee(edit draft: Draft, entry: Entry) {
  spec was = old draft.payees
  claim if fails { identical(draft, old draft) }
  claim draft.details == old draft.details and draft.instructions == old draft.instructions

  // So a connection makes nobody family.
  claim draft.committee == old draft.committee
  claim draft.payees.size >= was.size
  claim every at, payee in draft.payees {
    if at < was.size {
      was[at] == payee or was[at].id == payee.id == entry.id
    } else {
      payee.id == entry.id
    }
  }

  claim if succeeds {
    any payee in draft.payees {
      payee.id == entry.id
        and payee.connections.size > 0
        and every officer in draft.committee.officers {
          payee.connections.has(officer.id) == entry.connections.has(officer.id)
        }
    }
  }

  others = draft.payees.filter(payee => payee.id != entry.id)
  name = checked_name(entry.name, draft.committee.officers, others)

  // Another tab may have removed an officer who was chosen.
  connections = draft.committee.officers.map(it => it.id).filter(id => entry.connections.has(id))
  if connections.is_empty() { fail Refusal.no_connection }

  payee = Payee { id: entry.id, name, connections }
  match draft.payees.find_where(it => it.id == entry.id) {
    some(place) => draft.payees[place] = payee
    none if draft.payees.size >= max_payees => fail Refusal.too_many
    none => draft.payees.push(payee)
  }
}
