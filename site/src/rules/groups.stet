// Finds the smallest groups that satisfy a rule.
import ./committee { Member }
import ./signing {
  Group, Rule, Way, are_smallest, has_one_among, is_among, is_seated, is_valid, may_fill,
  none_contains_another,
}

part groups_proof

// The groups that satisfy the rule with nobody to spare.
pub fn smallest_groups(roster: [Member], rule: Rule) -> List<Group> {
  claim are_smallest(roster, rule, result)

  var groups = List<Group>()
  for at, way in rule.ways {
    invariant every group in groups { is_valid(roster, rule, group) }
    invariant every group: Group {
      if is_valid(roster, rule, group) and rule.ways[..at].has(group.way) {
        has_one_among(groups, group.signers)
      }
    }

    groups.append(seatings(roster, rule.bars_relatives, way))
  }

  without_spares(groups)
}

// Fills the seats one at a time. After each, it keeps just one order of the same people, so there
// are never more than a few hundred groups to go on from.
fn seatings(roster: [Member], bars_relatives: Bool, way: Way) -> List<Group> {
  claim are_seatings(roster, bars_relatives, way, way.seats.size, result)

  var groups: List<Group> = [Group { way, signers: [] }]
  for filled in 0..way.seats.size {
    invariant are_seatings(roster, bars_relatives, way, filled, groups)

    groups = without_spares(with_next_seat(roster, bars_relatives, way, filled, groups))
  }

  groups
}

fn with_next_seat(
  roster: [Member],
  bars_relatives: Bool,
  way: Way,
  filled: Size,
  groups: [Group],
) -> List<Group> {
  proved require filled < way.seats.size
    and are_seatings(roster, bars_relatives, way, filled, groups)
  claim are_seatings(roster, bars_relatives, way, filled + 1, result)

  var longer = List<Group>()
  for group in groups { longer.append(joined_by_each(roster, bars_relatives, group)) }

  prove every group: Group {
    if fills(roster, bars_relatives, way, filled + 1, group) {
      has_one_among(longer, group.signers)
    }
  } by {
    no_group_is_missed(roster, bars_relatives, groups, longer, group)
  }

  longer
}

// The group with its next seat filled, by each person who could fill it.
fn joined_by_each(roster: [Member], bars_relatives: Bool, group: Group) -> List<Group> {
  proved require is_seated(roster, bars_relatives, group)
    and group.signers.size < group.way.seats.size
  claim every other in result {
    fills(roster, bars_relatives, group.way, group.signers.size + 1, other)
  }

  claim has_joiners(roster, bars_relatives, group, result)

  var longer = List<Group>()
  for next in 0..roster.size {
    if may_join(roster, bars_relatives, group, next) {
      longer.push(Group { ..group, signers: group.signers + [next] })
    }
  }

  longer
}

fn may_join(roster: [Member], bars_relatives: Bool, group: Group, next: Int) -> Bool {
  require 0 <= next < roster.size and group.signers.size < group.way.seats.size
  require group.signers.all(signer => 0 <= signer < roster.size)

  if not may_fill(roster[next].officer, group.way.seats[group.signers.size]) { return false }
  if group.signers.has(next) { return false }
  not bars_relatives or group.signers.all(signer => roster[signer].family != roster[next].family)
}

// Drops each group that contains another. Of those that have the same people, the first stays.
fn without_spares(groups: [Group]) -> List<Group> {
  claim every group in result { groups.has(group) }
  claim every group in groups { has_one_among(result, group.signers) }
  claim none_contains_another(result)

  var kept = List<Group>()
  for at, group in groups {
    // A group is dropped only for one that it contains.
    invariant every done in 0..at { has_one_among(kept, groups[done].signers) }

    if has_one_among(kept, group.signers) { continue }
    kept.retain(other => not is_among(group.signers, other.signers))
    kept.push(group)
  }

  kept
}
