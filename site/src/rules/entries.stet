// What entering an officer and entering a payee have in common.
import ./committee { Name, Officer }
import ./names { is_same_name, tidy }
import ./payees { Payee, anyone_else }

// Which list someone is entered in. Every officer can be paid too, but isn't entered as a payee.
pub table Role | article: Str {
  officer      | "an"
  payee        | "a"
}

// Why an entry isn't saved. A name that's taken is given as its holder spells it.
pub type Refusal =
  | no_name
  | reserved_name
  | name_of_officer(Text)
  | name_of_payee(Text)
  | no_island
  | no_connection
  | too_many

// No payee or officer may have such a name, since the branch would take them for everyone else.
pub fn is_reserved(name: Str) -> Bool { is_same_name(name, anyone_else.name) }

// The typed name, tidied, unless the branch could take it for that of one of these others.
pub fn checked_name(typed: Str, officers: [Officer], payees: [Payee]) -> Name {
  name = Name.of(tidy(typed)) else fail Refusal.no_name
  if is_reserved(name) { fail Refusal.reserved_name }
  if officers.first_where(it => is_same_name(it.name, name)) is some(namesake) {
    fail Refusal.name_of_officer(namesake.name)
  }

  if payees.first_where(it => is_same_name(it.name, name)) is some(namesake) {
    fail Refusal.name_of_payee(namesake.name)
  }

  name
}
