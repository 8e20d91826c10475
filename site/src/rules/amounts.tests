fn span(first: First, last: Last?) -> Span { Span { first, last } }

fn outline(spans: [Span]) -> List<(Int, Int?, List<Int>)> {
  divide(spans).map(it => (Int(it.span.first), it.span.last.map(last => Int(last)), it.covered_by))
}

test "below 500 and above 500 leave out 500 itself" {
  below = Limits { start: :from, low: 1, end: :below, high: 500 }
  above = Limits { start: :above, low: 500, end: :no_limit, high: 0 }
  expect outline([below.span(), above.span()]) == [(1, 499, [0]), (500, 500, []), (501, none, [1])]
}

test "with no instructions, everything is one gap" { expect outline([]) == [(1, none, [])] }

test "spans may come in any order, and one may lie inside another" {
  expect outline([span(50, 60), span(10, 100)])
    == [(1, 9, []), (10, 49, [1]), (50, 60, [0, 1]), (61, 100, [1]), (101, none, [])]
}

test "a span whose limits are backward doesn't cut a gap in two" {
  expect outline([span(90, 20)]) == [(1, none, [])]
}

test "the highest limit still leaves the amounts above it" {
  expect outline([span(1, max_limit)]) == [(1, max_limit, [0]), (max_limit + 1, none, [])]
}

type Small = Int where 1 <= it <= 12

test "each amount is in one stretch, which names what covers it" (pairs: List<(Small, Small?)>) {
  stretches = divide(pairs.map(((first, last)) => span(first, last.map(it => Last(it)))))
  for amount in 1..=14 {
    var expected = List<Int>()
    for at, (first, last) in pairs {
      if first <= amount <= (last else 99) { expected.push(at) }
    }

    expect stretches.filter(it => it.span.has(amount)).map(it => it.covered_by) == [expected]
  }

  for at in 1..stretches.size {
    expect stretches[at - 1].covered_by != stretches[at].covered_by
  }
}
