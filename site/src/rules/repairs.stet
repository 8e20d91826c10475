// Changes that the form offers to make, each of which mends one finding.
import ./amounts { First, Last, Span, Stretch }
import ./draft { Draft, Instruction, max_instructions }
import ./instructions { has_one_more, insert_instruction }
import ./payments { unpayable }
import ./review { Review, work_out }
import ./signing { Rule }

// A band is given by its position in the review.
pub type Repair =
  | end_at(band: Int, last: Last?)
  | start_at(band: Int, first: First)
  | cover(Span)
  | bar_relatives(band: Int)

// Either neighbor can be stretched over a gap, or it can have an instruction of its own.
pub fn for_gap(review: Review, gap: Span) -> List<Repair> {
  var found = List<Repair>()
  for at, band in review.bands {
    if band.span.is_empty() { continue }
    if band.span.last is some(last) and last + 1 == gap.first { found.push(:end_at(at, gap.last)) }
    if gap.last is some(last) and last + 1 == band.span.first {
      found.push(:start_at(at, gap.first))
    }
  }

  if review.bands.size < max_instructions { found.push(:cover(gap)) }
  found
}

// A band can give up an overlap that's at one of its ends, if it has other amounts to keep.
pub fn for_overlap(review: Review, overlap: Stretch) -> List<Repair> {
  var found = List<Repair>()
  for at in overlap.covered_by {
    span = review.bands[at].span
    if span == overlap.span { continue }
    if span.last == overlap.span.last { found.push(:end_at(at, overlap.span.first - 1)) }
    if span.first == overlap.span.first and overlap.span.last is some(last) {
      found.push(:start_at(at, last + 1))
    }
  }

  found
}

// Relatives aren't barred if that would leave nobody who can sign, or take a payee's last group.
pub fn for_one_family(review: Review, at: Int) -> List<Repair> {
  band = review.bands[at]
  rule = Rule { ..band.instruction.rule, bars_relatives: true }
  stricter = work_out(review.roster, band.number, Instruction { ..band.instruction, rule })
  if stricter.groups.is_empty() { return [] }

  stranded = unpayable(review.roster, band, review.payees)
  if unpayable(review.roster, stricter, review.payees).all(payee => stranded.has(payee)) {
    [:bar_relatives(at)]
  } else {
    []
  }
}

// A repair does what its button says to its own instruction, and nothing else. So none of them lets
// anyone new sign under an instruction.
pub spec fn is_repaired(before: Instruction, at: Int, repair: Repair, after: Instruction) -> Bool {
  (was, now) = (before.limits.span(), after.limits.span())
  match repair {
    :end_at(band, last) if band == at => after.rule == before.rule and every amount: Int {
      now.has(amount) == Span { first: was.first, last }.has(amount)
    }
    :start_at(band, first) if band == at => after.rule == before.rule
      and now == Span { first, last: was.last }
    :bar_relatives(band) if band == at => after.limits == before.limits
      and after.rule == Rule { ..before.rule, bars_relatives: true }
    else => after == before
  }
}

// A new instruction gets the id `new_id`. A limit that isn't moved keeps its wording.
pub fn apply(edit draft: Draft, repair: Repair, new_id: Str) {
  spec before = old draft.instructions
  claim draft.committee == old draft.committee and draft.details == old draft.details
  claim draft.payees == old draft.payees
  claim if repair is not :cover(_) {
    draft.instructions.size == before.size and every at, instruction in draft.instructions {
      is_repaired(before[at], at, repair, instruction)
    }
  }

  claim if repair is :cover(span) { has_one_more(before, span, draft.instructions) }

  match repair {
    :end_at(band, last) => {
      edit limits = draft.instructions[band].limits
      worded = Span { first: 1, last }.limits()
      (limits.end, limits.high) = (worded.end, worded.high)
    }
    :start_at(band, first) => {
      edit limits = draft.instructions[band].limits
      worded = Span { first, last: none }.limits()
      (limits.start, limits.low) = (worded.start, worded.low)
    }
    :cover(span) => insert_instruction(edit draft, new_id, span)
    :bar_relatives(band) => draft.instructions[band].rule.bars_relatives = true
  }
}
