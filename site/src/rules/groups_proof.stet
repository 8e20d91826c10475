part of groups

// The groups fill this many of the way's seats, and stand for every group that does.
spec fn are_seatings(
  roster: [Member],
  bars_relatives: Bool,
  way: Way,
  filled: Int,
  groups: [Group],
) -> Bool {
  (every group in groups { fills(roster, bars_relatives, way, filled, group) })
    and every group: Group {
      if fills(roster, bars_relatives, way, filled, group) { has_one_among(groups, group.signers) }
    }
}

spec fn fills(roster: [Member], bars_relatives: Bool, way: Way, filled: Int, group: Group) -> Bool {
  group.way == way and group.signers.size == filled and is_seated(roster, bars_relatives, group)
}

// `longer` has the group with each person who may join it.
spec fn has_joiners(roster: [Member], bars_relatives: Bool, group: Group, longer: [Group]) -> Bool {
  is_seated(roster, bars_relatives, group)
    and group.signers.size < group.way.seats.size
    and every next in 0..roster.size {
      if may_join(roster, bars_relatives, group, next) {
        longer.any(other => other.signers == group.signers + [next])
      }
    }
}

// Without its last signer, a group has the same people as one that was kept. That signer can join
// it.
proof fn no_group_is_missed(
  roster: [Member],
  bars_relatives: Bool,
  groups: [Group],
  longer: [Group],
  group: Group,
) {
  require is_seated(roster, bars_relatives, group) and group.signers.size > 0
  require are_seatings(roster, bars_relatives, group.way, group.signers.size - 1, groups)
  require every kept in groups { has_joiners(roster, bars_relatives, kept, longer) }
  claim has_one_among(longer, group.signers)

  filled = group.signers.size - 1
  shorter = Group { ..group, signers: group.signers[..filled] }
  if groups.first_where(kept => is_among(kept.signers, shorter.signers)) is some(kept) {
    // The kept group has only earlier signers, so the last is neither one of them nor barred.
    prove every signer in kept.signers {
      any at in 0..filled { group.signers[at] == signer }
    }

    prove may_join(roster, bars_relatives, kept, group.signers[filled])
  }
}
