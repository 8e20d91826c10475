// The parts of a draft that are typed straight into the form, and what a text does to each.
import ./draft { Draft }
import ./figures { read_amount }
import ./names { tidy }
import ./spellings { set_home_island }

// An instruction is given by its id.
pub type Field =
  | cooperative
  | home_island
  | bank
  | account
  | currency
  | lower_limit(instruction: Text)
  | upper_limit(instruction: Text)

pub data NotAnAmount {}

// Only a limit can be refused, and then nothing changes.
pub fn enter(edit draft: Draft, field: Field, typed: Str) {
  match field {
    :cooperative => draft.details.cooperative = tidy(typed)
    :home_island => set_home_island(edit draft, tidy(typed))
    :bank => draft.details.bank = tidy(typed)
    :account => draft.details.account = tidy(typed)
    :currency => draft.details.currency = tidy(typed)
    :lower_limit(id) | :upper_limit(id) => {
      amount = read_amount(draft.details.currency, typed) else fail NotAnAmount {}

      // Another tab may have removed the instruction.
      if edit draft.instructions.first_where(it => it.id == id) is some(found) {
        if field is :lower_limit(_) {
          found.limits.low = amount
        } else {
          found.limits.high = amount
        }
      }
    }
  }
}
