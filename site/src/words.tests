import ./helpers { member, treasurer }
import ./rules/sample { sample }

expect money("£", 1_250_000) == "£1,250,000"
expect money("FJD", 50) == "FJD 50"
expect money("", 50) == "50"

expect span("$", Span { first: 1, last: none }) == "any amount"
expect span("$", Span { first: 501, last: none }) == "$501 or more"
expect span("$", Span { first: 500, last: 500 }) == "exactly $500"
expect span("$", Span { first: 1, last: 5000 }) == "$1 to $5,000"
expect span("$", Span { first: 9, last: 5 }) == "no amount"

expect plural("Deputy secretary") == "Deputy secretaries"
expect plural("Member at large") == "Members at large"
expect plural("Boatman") == "Boatmen"

fn worded(seats: List<Seat>) -> Text { way(sample().committee, Way { seats }) }

test "a way of signing reads as a sentence would" {
  expect worded([treasurer]) == "the Treasurer alone"
  expect worded([member, treasurer, member]) == "any two Committee members plus the Treasurer"
  expect worded([:anyone, :anyone]) == "any two officers"
  expect worded([:anyone, :person("Priya Nair")]) == "Priya Nair plus any other officer"
  expect worded([:person("gone"), member]) == "a former officer plus any Committee member"
}

test "an office that two people share can be filled by either" {
  var committee = sample().committee
  committee.officers[4].offices.push("Treasurer")
  expect way(committee, Way { seats: [:office("Treasurer")] }) == "any Treasurer alone"
}

test "an office or a person that's asked for twice is worded as two signatures" {
  expect worded([:office("Chair"), :office("Chair")]) == "any two Chairs"
  expect worded([:person("Priya Nair"), :person("Priya Nair")]) == "Priya Nair plus Priya Nair"
}

type Pick = Int where 0 <= it <= 4
type Picks = List<Pick> where 1 <= it.size <= 5

// How a reader would take the words for each kind of seat.
const readings: List<(Text, Seat)> = [
  ("officer", :anyone),
  ("Treasurer", :office("Treasurer")),
  ("Committee member", :office("Committee member")),
  ("Priya Nair", :person("Priya Nair")),
  ("Callum Reid", :person("Callum Reid")),
]

fn read_back(text: Str) -> List<Int> {
  var picks = List<Int>()
  for piece in text.split_text(" plus ") {
    pick = readings.find_where(it => piece.contains(it.0)) else panic("it names nobody")
    counted = ["two", "three", "four", "five"].find_where(it => piece.starts_with("any {it} "))
    picks.grow_by(if counted is some(at) { at + 2 } else { 1 }, pick)
  }

  picks.sorted()
}

test "any way of signing reads back as the signatures that it asks for" (picks: Picks) {
  text = worded(picks.map(pick => copy readings[pick].1))
  expect read_back(text) == picks.map(pick => Int(pick)).sorted()
  expect text.ends_with(" alone") == (picks.size == 1)
}

test "signatures are counted in words, up to the five that a way can have" {
  expect [1, 2, 3, 4, 5].map(signatures)
    == ["one signature", "two signatures", "three signatures", "four signatures", "five signatures"]
}
