part of review

proof fn fills_the_same_seat(
  one: Review,
  other: Review,
  band: Int,
  way: Int,
  seat: Int,
  signer: Int,
) {
  require are_alike(one.draft, other.draft) and 0 <= band < one.bands.size
  require 0 <= way < one.draft.instructions[band].rule.ways.size
  require 0 <= seat < one.draft.instructions[band].rule.ways[way].seats.size
  require 0 <= signer < one.roster.size
  require may_fill(
    one.roster[signer].officer,
    one.bands[band].instruction.rule.ways[way].seats[seat],
  )
  claim may_fill(
    other.roster[signer].officer,
    other.draft.instructions[band].rule.ways[way].seats[seat],
  )

  (rule, other_rule) = (one.draft.instructions[band].rule, other.draft.instructions[band].rule)
  officer = other.draft.committee.officers[signer]
  prove ways_are_alike(rule.ways[way], other_rule.ways[way])
  prove officers_are_alike(one.roster[signer].officer, officer)
  prove is_exact_in(officer, other_rule)
  if rule.ways[way].seats[seat] is :office(title)
      and other_rule.ways[way].seats[seat] is :office(other_title) {
    prove is_same_name(title, other_title)
    prove officer.offices.any(held => is_same_name(held, title))
    prove every held in officer.offices { is_exact(held, other_title) }
  }
}

proof fn families_are_the_same(one: Review, other: Review) {
  require are_alike(one.draft, other.draft)
  claim every a in 0..one.roster.size {
    every b in 0..one.roster.size {
      (one.roster[a].family == one.roster[b].family)
        == (other.roster[a].family == other.roster[b].family)
    }
  }
}
