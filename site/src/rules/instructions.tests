import ../helpers { mended_sample }
import ./sample { sample }

fn spans(draft: Draft) -> List<Span> { draft.instructions.map(it => it.limits.span()) }

test "a new instruction fills the first gap, in its place among the others" {
  var draft = sample()
  expect add_instruction(edit draft, "new") is none
  expect draft.instructions[1].id == "new" and spans(draft)[1] == Span { first: 500, last: 500 }
  expect draft.instructions[1].rule
    == Rule { ways: [Way { seats: [:anyone, :anyone] }], bars_relatives: false }
}

test "each instruction that's added to a blank form leaves no gap and no overlap" {
  var draft = Draft.blank()
  for count in 1..=max_instructions {
    _ = add_instruction(edit draft, "{count}")
    stretches = divide(spans(draft))
    expect stretches.size == count
    for at, stretch in stretches { expect stretch.covered_by == [at] }
  }

  expect spans(draft)[1] == Span { first: 1001, last: 10_000 }
}

test "an upper limit that's turned on lies above the lower one" {
  var limits = Limits { start: :above, low: 25_000, end: :no_limit, high: 0 }
  set_end(edit limits, :below)
  expect limits.span() == Span { first: 25_001, last: 99_999 }
}

test "making room at the top changes only the upper limit of the highest instruction" {
  var draft = mended_sample()
  draft.instructions.reverse()
  var expected = copy draft.instructions
  expected[0].limits = Limits { start: :above, low: 20_000, end: :up_to, high: 100_000 }
  expect add_instruction(edit draft, "new") == 0
  expect draft.instructions[..4] == expected
  expect draft.instructions[4].rule == sample().instructions[3].rule
}

test "a top band that starts at the highest limit has room for just one more" {
  var draft = mended_sample()
  draft.instructions[2].limits.high = max_limit - 1
  draft.instructions[3].limits.low = max_limit - 1
  expect add_instruction(edit draft, "new") == 3
  expect spans(draft)[3..]
    == [Span { first: max_limit, last: max_limit }, Span { first: max_limit + 1, last: none }]
  expect add_instruction(edit draft, "newer") fails NoRoom { at: 4 }
}
