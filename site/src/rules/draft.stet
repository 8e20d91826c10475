// All that the secretary has entered. A draft may have any number of faults, which a review finds.
import json { Json }
import ./amounts { Limits }
import ./committee { Committee }
import ./names { distinct }
import ./payees { Payee, max_payees }
import ./signing { Rule }

pub const max_instructions = 8

pub data Details is Json {
  cooperative: Text = "",
  bank: Text = "",
  account: Text = "",
  currency: Text = "$",
  // The island where payments are made.
  home_island: Text = "",
}

pub data Instruction is Json { key id: Text, limits: Limits, rule: Rule }

// `payees` has those who aren't officers.
pub data Draft is Json {
  details: Details,
  committee: Committee,
  instructions: List<Instruction>,
  payees: List<Payee> = [],
}
  where instructions.size <= max_instructions
    and have_own_ids(instructions)
    and payees.size <= max_payees
    and payees.all(payee => fits_in(payee, payees, committee))

fn have_own_ids(instructions: [Instruction]) -> Bool {
  instructions.all(one => instructions.count(other => other.id == one.id) == 1)
}

// The payee's id is nobody else's, and they're connected only to officers.
fn fits_in(payee: Payee, payees: [Payee], committee: Committee) -> Bool {
  payees.count(other => other.id == payee.id) == 1
    and committee.find(payee.id) is none
    and payee.connections.all(id => committee.find(id) is not none)
}

pub fn Draft.blank() -> Draft {
  Draft { details: Details {}, committee: Committee {}, instructions: [] }
}

// Until an island is named, payments are taken to be made where the first officer lives.
pub fn Draft.home_island(self) -> Text {
  claim if @details.home_island != "" { result == @details.home_island }
  claim if @details.home_island == "" and @committee.officers.size > 0 {
    result == @committee.officers[0].island
  }

  if not @details.home_island.is_empty() { return @details.home_island }
  first = @committee.officers.first() else return ""
  first.island
}

// The home island, and then the others that have an officer on them.
pub fn Draft.islands(self) -> List<Text> {
  distinct([@home_island()] + @committee.officers.map(officer => Text(officer.island)))
}
