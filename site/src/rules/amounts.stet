// The amounts that an instruction covers, and how the instructions share out all the amounts there
// are. A payment is a whole amount of 1 or more.
import json { Json }

pub const max_limit = 999_999_999_999

pub type Limit = Int where 0 <= it <= max_limit
pub type First = Int where 1 <= it <= max_limit + 1
pub type Last = Int where -1 <= it <= max_limit

// The amounts from `first` to `last`, both included. With no `last`, it goes on for ever.
pub data Span { first: First, last: Last? }

pub fn Span.has(self, amount: Int) -> Bool { @first <= amount and amount <= (@last else amount) }

pub fn Span.is_empty(self) -> Bool { not @has(@first) }

pub table Start | label: Str {
  from          | "from"
  above         | "above"
}

pub table End | label: Str {
  up_to       | "up to"
  below       | "below"
  no_limit    | "with no limit"
}

// An instruction's limits, in the words of the minutes. "Below 500" and "above 500" are kept as
// they were said, so that the form can point out that neither of them covers 500.
pub data Limits is Json { start: Start, low: Limit, end: End, high: Limit }

pub fn Limits.span(self) -> Span {
  claim every amount: Int { result.has(amount) == @include(amount) }

  Span {
    first: if @start == :above { @low + 1 } else { max(@low, 1) },
    last: match @end {
      :up_to => @high
      :below => @high - 1
      :no_limit => none
    },
  }
}

// What the words mean.
pub spec fn Limits.include(self, amount: Int) -> Bool {
  amount >= 1
    and (if @start == :from { amount >= @low })
    and (if @start == :above { amount > @low })
    and (if @end == :up_to { amount <= @high })
    and (if @end == :below { amount < @high })
}

// A run of amounts that are all covered by the same spans, whose positions are in `covered_by`.
// With none it's a gap, and with several it's an overlap.
pub data Stretch { span: Span, covered_by: List<Int> }

// The positions of the spans that have this amount.
pub fn covering(spans: [Span], amount: Int) -> List<Int> {
  claim every at: Int {
    result.has(at) == (0 <= at < spans.size and spans[at].has(amount))
  }

  claim result.size == spans.count(span => span.has(amount))

  var found = List<Int>()
  for at, span in spans {
    if span.has(amount) { found.push(at) }
  }

  found
}

// The run of amounts from `first` up to the next place where a span begins or ends.
fn run_from(spans: [Span], first: First) -> Span {
  claim result.first == first and not result.is_empty()
  claim every span in spans {
    every amount: Int {
      if result.has(amount) { span.has(amount) == span.has(first) }
    }
  }

  var last: Last? = none
  for span in spans {
    if span.is_empty() { continue }
    edge: Last? = if span.first > first { span.first - 1 } else { span.last }
    if edge is some(end) and first <= end <= (last else end) { last = end }
  }

  Span { first, last }
}

// Every amount is in one of the stretches, and each stretch says truly what covers its amounts.
pub spec fn is_division(spans: [Span], stretches: [Stretch]) -> Bool {
  (every amount: Int {
    if amount >= 1 { stretches.any(stretch => stretch.span.has(amount)) }
  }) and (every stretch in stretches { is_true_of(spans, stretch) })
}

pub spec fn is_true_of(spans: [Span], stretch: Stretch) -> Bool {
  not stretch.span.is_empty() and every amount: Int {
    if stretch.span.has(amount) {
      stretch.covered_by.size == spans.count(span => span.has(amount))
        and every at in stretch.covered_by { 0 <= at < spans.size and spans[at].has(amount) }
    }
  }
}

// Cuts all the amounts from 1 upward into stretches, in order.
pub fn divide(spans: [Span]) -> List<Stretch> {
  claim is_division(spans, result)
  claim every at in 1..result.size { result[at - 1].span.last == result[at].span.first - 1 }

  var stretches = List<Stretch>(), first: First = 1
  loop {
    invariant every amount in 1..first { stretches.any(stretch => stretch.span.has(amount)) }
    invariant every stretch in stretches { is_true_of(spans, stretch) }

    span = run_from(spans, first)
    stretches.push(Stretch { span, covered_by: covering(spans, first) })
    first = (span.last else return stretches) + 1
  }
}

// Words a span as a committee would, with round numbers: "above 500" and not "from 501".
pub fn Span.limits(self) -> Limits {
  claim if not @is_empty() { result.span() == self }

  is_above = @first > max_limit or (@first > 1 and @first % 10 == 1)
  start: Start = if is_above { :above } else { :from }
  low: Limit = if is_above { @first - 1 } else { @first }
  match @last {
    none => Limits { start, low, end: :no_limit, high: 0 }
    some(last) if last % 10 == 9 and last < max_limit => Limits {
      start,
      low,
      end: :below,
      high: last + 1,
    }
    some(last) => Limits { start, low, end: :up_to, high: max(last, 0) }
  }
}
