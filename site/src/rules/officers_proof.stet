part of officers

// `kept` has the ties that don't involve `id`, and joins the first `up_to` relatives in a chain.
// Any other tie that it has is between two of the relatives.
spec fn is_bridged(ties: [Tie], id: Str, relatives: [Text], up_to: Int, kept: [Tie]) -> Bool {
  (every tie in ties { tie.one == id or tie.other == id or kept.has(tie) })
    and (every tie in kept {
      tie.one != id
        and tie.other != id
        and (ties.has(tie) or (relatives.has(tie.one) and relatives.has(tie.other)))
    })
    and every at in 1..min(up_to, relatives.size) {
      are_joined(kept, relatives[at - 1], relatives[at])
    }
}

spec fn are_joined(ties: [Tie], one: Str, other: Str) -> Bool {
  one == other or any tie in ties {
    (tie.one == one and tie.other == other) or (tie.one == other and tie.other == one)
  }
}

proof fn families_are_kept(
  ties: [Tie],
  id: Str,
  relatives: [Text],
  kept: [Tie],
  one: Str,
  other: Str,
) {
  require one != id and other != id and is_bridged(ties, id, relatives, relatives.size, kept)
  require every relative in relatives { relative != id and are_joined(ties, id, relative) }
  require every tie in ties {
    (if tie.one == id { relatives.has(tie.other) })
      and (if tie.other == id { relatives.has(tie.one) })
  }

  claim are_family(kept, one, other) == are_family(ties, one, other)

  // The relatives were all on the leaver's side, so the new ties don't cross it.
  prove every side: Side {
    if parts_no_relatives(side, ties) { parts_no_relatives(side, kept) }
  }

  // The chain keeps the relatives on one side, and the leaver can be put back there.
  prove every side: Side {
    if are_family(ties, one, other) and parts_no_relatives(side, kept) {
      side.ids.has(one) == side.ids.has(other)
    }
  } by {
    chain_is_on_one_side(side, kept, relatives, relatives.size)
    rest = side.ids.filter(it => it != id)
    is_with_them = relatives.size > 0 and side.ids.has(relatives[0])
    restored = Side { ids: if is_with_them { rest + [Text(id)] } else { rest } }
    prove every person: Text {
      restored.ids.has(person) == if person == id { is_with_them } else { side.ids.has(person) }
    }

    prove parts_no_relatives(restored, ties)
  }
}

proof fn chain_is_on_one_side(side: Side, ties: [Tie], chain: [Text], size: Int) {
  require parts_no_relatives(side, ties) and 0 <= size <= chain.size
  require every at in 1..chain.size { are_joined(ties, chain[at - 1], chain[at]) }
  claim every at in 0..size { side.ids.has(chain[at]) == side.ids.has(chain[0]) }

  if size > 1 { chain_is_on_one_side(side, ties, chain, size - 1) }
}
