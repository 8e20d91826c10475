// Changes to a draft's instructions.
import ./amounts { End, Limit, Limits, Span, divide, max_limit }
import ./draft { Draft, Instruction, max_instructions }
import ./signing { Rule, Way }

pub fn any_two() -> Way { Way { seats: [:anyone, :anyone] } }

// The highest instruction, which is at this position, starts above every limit that it could have.
pub data NoRoom { at: Int }

// Adds an instruction for the first amounts that have none. If they all have one, it takes over
// the top of the highest, whose position is returned.
pub fn add_instruction(edit draft: Draft, id: Str) -> Int? {
  require draft.instructions.size < max_instructions
  claim if fails { identical(draft, old draft) }

  // An instruction that covers nothing afterward was like that already.
  claim every it in draft.instructions {
    if it.limits.span().is_empty() { (old draft.instructions).has(it) }
  }

  stretches = divide(draft.instructions.map(it => it.limits.span()))
  if stretches.first_where(it => it.covered_by.is_empty()) is some(gap) {
    insert_instruction(edit draft, id, gap.span)
    return none
  }

  top = stretches[stretches.size - 1]
  at = top.covered_by[0]
  if draft.instructions[at].limits.span().first > max_limit { fail NoRoom { at } }

  split = round_number_above(top.span.first)
  edit limits = draft.instructions[at].limits
  (limits.end, limits.high) = (:up_to, split)
  draft.instructions.push(new_instruction(id, Span { first: split + 1, last: none }))
  at
}

// The instructions are as they were, with one among them for just these amounts.
pub spec fn has_one_more(before: [Instruction], span: Span, after: [Instruction]) -> Bool {
  any at, added in after {
    after.without(at) == before and (span.is_empty() or added.limits.span() == span)
  }
}

// Adds an instruction for these amounts, before the first that's for larger ones.
pub fn insert_instruction(edit draft: Draft, id: Str, span: Span) {
  require draft.instructions.size < max_instructions
  claim draft.committee == old draft.committee and draft.details == old draft.details
  claim has_one_more(old draft.instructions, span, draft.instructions)

  next = draft.instructions.find_where(it => it.limits.span().first > span.first)
  draft.instructions.insert(next else draft.instructions.size, new_instruction(id, span))
}

fn new_instruction(id: Str, span: Span) -> Instruction {
  Instruction { id, limits: span.limits(), rule: Rule { ways: [any_two()], bars_relatives: false } }
}

// An upper limit isn't shown while there's none, so it needs a sensible value when it comes back.
pub fn set_end(edit limits: Limits, end: End) {
  if limits.end == :no_limit and limits.high <= limits.low {
    limits.high = round_number_above(limits.low)
  }

  limits.end = end
}

fn round_number_above(amount: Int) -> Limit {
  var round = 1000
  while round <= amount { round *= 10 }
  min(round, max_limit)
}
