import ./rules/sample { sample }

expect money("£", 1_250_000) == "£1,250,000"
expect money("FJD", 50) == "FJD 50"
expect money("", 50) == "50"

expect span("$", Span { first: 1, last: none }) == "any amount"
expect span("$", Span { first: 501, last: none }) == "$501 or more"
expect span("$", Span { first: 500, last: 500 }) == "exactly $500"
expect span("$", Span { first: 1, last: 5000 }) == "$1 to $5,000"
expect span("$", Span { first: 9, last: 5 }) == "no amount"

expect plural("Deputy secretary") == "Deputy secretaries"
expect plural("Member at large") == "Members at large"

test "an amount may have its sign and its thousands marked" {
  for typed in ["12500", "12,500", " £12 500 ", "12\u{202f}500"] {
    expect read_amount("£", typed) == 12_500
  }
}

test "an amount that could be misread is refused" {
  for typed in [
    "", "5.000", "5,00", "499.50", "-5", "5k", ",500", "1000,000", "1000000000000", "0,500",
  ] {
    expect read_amount("£", typed) is none
  }
}

test "any amount that's shown reads back" (amount: Limit) {
  for currency in ["£", "FJD", ""] {
    expect read_amount(currency, money(currency, amount)) == amount
  }
}

fn worded(seats: List<Seat>) -> Text { way(sample().committee, Way { seats }) }

test "a way of signing reads as a sentence would" {
  (treasurer, member) = (Seat.office("Treasurer"), Seat.office("Committee member"))
  expect worded([treasurer]) == "the Treasurer alone"
  expect worded([member, treasurer, member]) == "any two Committee members plus the Treasurer"
  expect worded([:anyone, :anyone]) == "any two officers"
  expect worded([:anyone, :person("Priya Nair")]) == "Priya Nair plus any other officer"
  expect worded([:person("gone"), member]) == "a former officer plus any Committee member"
}

test "an office that two people share can be filled by either" {
  var committee = sample().committee
  committee.officers[4].offices.push("Treasurer")
  expect way(committee, Way { seats: [:office("Treasurer")] }) == "any Treasurer alone"
}
