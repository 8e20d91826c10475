// Explains what else has changed when an officer is removed, from the reviews before and after.
import ./direction { isolated }
import ./rules/lapses { find_lapse }
import ./rules/review { Review }
import ./words

// Says so if a blank home island was filled in.
pub fn home_notice(before: Review, after: Review) -> Text? {
  home = after.draft.details.home_island
  if home == before.draft.details.home_island { return none }
  "The home island has been filled in as {isolated(home)}, so that it doesn't move."
}

// Says who no longer stands aside, if anyone. `removed` is the officer's id.
pub fn lapse_notice(before: Review, after: Review, removed: Str) -> Text? {
  lapse = find_lapse(before, after.roster)
  if lapse.officers.is_empty() { return none }

  officers = words.officers(before, lapse.officers)
  stand = if lapse.officers.size == 1 { "stands" } else { "stand" }
  "{officers} no longer {stand} aside for {words.payees(before, lapse.payees)}. "
    + "Connecting {officers} to {words.payees(before, lapse.payees, last_link: "and")} keeps them standing aside. "
    + "For that, add {words.officer_with_id(before.draft.committee, removed)} as a payee."
}
