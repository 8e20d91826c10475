// Changes to a draft's instructions.
import ./amounts { End, Limit, Limits, Span, divide, max_limit }
import ./draft { Draft, Instruction, max_instructions }
import ./payees { Payee }
import ./review { Review }
import ./signing { Rule, Way }

pub fn any_two() -> Way { Way { seats: [:anyone, :anyone] } }

// The highest instruction, which is at this position, starts above every limit that it could have.
pub data NoRoom { at: Int }

// Adds an instruction for the first amounts that have none. If they all have one, it takes over
// the top of the highest, and keeps its rule. That one's position is then returned.
pub fn add_instruction(edit draft: Draft, id: Str) -> Int? {
  require draft.instructions.size < max_instructions
  claim if fails { identical(draft, old draft) }
  claim draft.committee == old draft.committee and draft.details == old draft.details
  claim draft.payees == old draft.payees
  claim if succeeds and result is some(at) {
    is_split(old draft.instructions, at, draft.instructions)
  }

  // An instruction that covers nothing afterward was like that already.
  claim every it in draft.instructions {
    if it.limits.span().is_empty() { (old draft.instructions).has(it) }
  }

  stretches = divide(draft.instructions.map(it => it.limits.span()))
  if stretches.first_where(it => it.covered_by.is_empty()) is some(gap) {
    insert_instruction(edit draft, id, gap.span)
    return none
  }

  top = stretches[stretches.size - 1]
  at = top.covered_by[0]
  if draft.instructions[at].limits.span().first > max_limit { fail NoRoom { at } }

  split = round_number_above(top.span.first)
  edit limits = draft.instructions[at].limits
  (limits.end, limits.high) = (:up_to, split)
  above = Span { first: split + 1, last: none }
  draft.instructions.push(Instruction {
    id,
    limits: above.limits(),
    rule: draft.instructions[at].rule,
  })

  at
}

// The instruction at this position has shared out its amounts with a new last one, which has the
// same rule. The rest are as they were.
pub spec fn is_split(before: [Instruction], at: Int, after: [Instruction]) -> Bool {
  0 <= at < before.size
    and after.size == before.size + 1
    and (every other, it in before { other == at or after[other] == it })
    and after[at].rule == before[at].rule == after[before.size].rule
    and every amount: Int {
      (kept, taken) =
        (after[at].limits.span().has(amount), after[before.size].limits.span().has(amount))
      before[at].limits.span().has(amount) == (kept or taken) and not (kept and taken)
    }
}

// When a new instruction takes over the top of a band, every payment gets the answer that it got.
pub proof fn a_split_changes_no_answer(
  before: Review,
  at: Int,
  after: Review,
  amount: Int,
  people: [Int],
  payee: Payee,
) {
  require before.roster == after.roster
  require is_split(before.draft.instructions, at, after.draft.instructions)
  claim match (
    before.decide(amount, people, payee: payee),
    after.decide(amount, people, payee: payee),
  ) {
    (:pay(_, _), :pay(_, _)) | (:refuse(_), :refuse(_)) => true
    (was, now) => was == now
  }

  (was, now) = (before.bands.map(band => band.span), after.bands.map(band => band.span))
  taken = if now[was.size].has(amount) { 1 } else { 0 }
  prove every size in 0..=was.size {
    was[..size].count(span => span.has(amount))
      == now[..size].count(span => span.has(amount)) + if size > at { taken } else { 0 }
  }

  prove was.count(span => span.has(amount)) == now.count(span => span.has(amount))
}

// The instructions are as they were, with one among them for just these amounts.
pub spec fn has_one_more(before: [Instruction], span: Span, after: [Instruction]) -> Bool {
  any at, added in after {
    after.without(at) == before and (span.is_empty() or added.limits.span() == span)
  }
}

// Adds an instruction for these amounts, before the first that's for larger ones.
pub fn insert_instruction(edit draft: Draft, id: Str, span: Span) {
  require draft.instructions.size < max_instructions
  claim draft.committee == old draft.committee and draft.details == old draft.details
  claim draft.payees == old draft.payees
  claim has_one_more(old draft.instructions, span, draft.instructions)

  next = draft.instructions.find_where(it => it.limits.span().first > span.first)
  rule = Rule { ways: [any_two()], bars_relatives: false }
  added = Instruction { id, limits: span.limits(), rule }
  draft.instructions.insert(next else draft.instructions.size, added)
}

// An upper limit isn't shown while there's none, so it needs a sensible value when it comes back.
pub fn set_end(edit limits: Limits, end: End) {
  if limits.end == :no_limit and limits.high <= limits.low {
    limits.high = round_number_above(limits.low)
  }

  limits.end = end
}

fn round_number_above(amount: Int) -> Limit {
  var round = 1000
  while round <= amount { round *= 10 }
  min(round, max_limit)
}
