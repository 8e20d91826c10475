// What some groups rely on: how many signatures, whose, and from which islands. The charts, the
// cards and the warnings all go by this.
import ./committee { Member, residents }
import ./review { Band, is_worked_out }
import ./signing { Group, Rule, has_one_among, is_valid, satisfies }

// The fewest signatures that will do, or 0 if nobody can sign.
pub fn fewest_signatures(groups: [Group]) -> Int {
  claim every group in groups { result <= group.signers.size }
  claim groups.is_empty() or any group in groups { result == group.signers.size }

  groups.map(group => group.signers.size).min() else 0
}

// The people who are in every group, so that nothing can be paid without them.
pub fn indispensable(groups: [Group]) -> List<Int> {
  claim every person: Int {
    result.has(person) == (groups.size > 0 and every group in groups { group.signers.has(person) })
  }

  first = groups.first() else return []
  first.signers.filter(signer => groups.all(group => group.signers.has(signer)))
}

// Some group that satisfies the rule lives wholly on the island.
pub spec fn lives_on(roster: [Member], rule: Rule, island: Str) -> Bool {
  any group: Group {
    is_valid(roster, rule, group)
      and every signer in group.signers { roster[signer].officer.island == island }
  }
}

// Whether those who live on an island can sign without anyone taking a boat.
pub fn can_sign_on(roster: [Member], band: Band, island: Str) -> Bool {
  claim if is_worked_out(roster, band) {
    result == satisfies(roster, band.instruction.rule, residents(roster, island))
      and result == lives_on(roster, band.instruction.rule, island)
  }

  has_one_among(band.groups, residents(roster, island))
}
