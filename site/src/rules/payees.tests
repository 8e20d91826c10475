import json
import ../helpers { mended_sample }
import ./mandate { find_blockers }
import ./officers
import ./review { Review }
import ./sample { sample }

const priya = "Priya Nair"
const callum = "Callum Reid"

// The example, with its gap closed and a boat that two officers share.
fn with_boat() -> Draft {
  var draft = mended_sample()
  save_payee(edit draft, Entry { id: "boat", name: " Sea  Spray", connections: [callum, priya] })
  draft
}

test "every officer is a payee, and the others come after them" {
  payees = Review(with_boat()).payees
  expect payees.size == 7 and payees[4] == Payee { id: priya, name: priya, connections: [priya] }
  expect payees[6] == Payee { id: "boat", name: "Sea Spray", connections: [priya, callum] }
}

test "no payee or officer can be entered under another's name, but a payee can keep their own" {
  var draft = with_boat()
  entry = Entry { id: "new", connections: [priya] }
  expect save_payee(edit draft, entry) fails :no_name
  expect save_payee(edit draft, Entry { ..entry, name: "sea\u{a0}spray" }) fails :name_of_payee(
    "Sea Spray"
  )
  expect save_payee(edit draft, Entry { ..entry, name: "PRIYA NAIR" }) fails :name_of_officer(
    "Priya Nair"
  )
  for id in ["new", priya] {
    officer = officers.Entry { id, name: "SEA SPRAY", island: "Norra" }
    expect officers.save_officer(edit draft, officer) fails :name_of_payee("Sea Spray")
  }

  save_payee(edit draft, Entry { ..entry, id: "boat", name: "SEA SPRAY" })
  expect draft.payees == [Payee { id: "boat", name: "SEA SPRAY", connections: [priya] }]
}

test "a payee needs a connection to someone who is still an officer" {
  var draft = sample()
  entry = Entry { id: "new", name: "Reef Store" }
  expect save_payee(edit draft, entry) fails :no_connection
  expect save_payee(edit draft, Entry { ..entry, connections: ["gone"] }) fails :no_connection
}

test "a thirteenth payee is refused, and the twelfth can still be changed" {
  var draft = sample()
  entry = Entry { id: "13", name: "Reef Store", connections: [priya] }
  for n in 1..=12 {
    save_payee(edit draft, Entry { ..entry, id: "{n}", name: "No. {n}" })
  }

  expect save_payee(edit draft, entry) fails :too_many
  save_payee(edit draft, Entry { ..entry, id: "12" })
}

test "a payee who loses their last connection stops the mandate" {
  var draft = with_boat()
  officers.remove_officer(edit draft, priya)
  expect draft.payees[0].connections == [callum] and find_blockers(Review(draft)).is_empty()
  officers.remove_officer(edit draft, callum)
  expect find_blockers(Review(draft)) == [:unconnected(4)]
}

test "a saved payee who has another's name stops the mandate" {
  var draft = with_boat()
  draft.payees.push(Payee {
    id: "other",
    name: each("sea spray", "priya nair"),
    connections: [priya],
  })

  expect find_blockers(Review(draft)) == [:namesake(:payee, 7)]
}

test "a saved draft isn't read if a payee has another's id or a stranger, or is one too many" {
  good = json.encode(with_boat())
  boat = json.encode(with_boat().payees[0])
  boats = List.filled_by(13, at => boat.replace("boat", "{at}"))
  expect json.try_decode<Draft>(good) == with_boat()
  expect json.try_decode<Draft>(good.replace(boat, boats[1..].join(","))) is not none
  for bad in [
    boat.replace("boat", priya),
    boat.replace(callum, "gone"),
    "{boat},{boat}",
    boats.join(","),
  ] {
    expect json.try_decode<Draft>(good.replace(boat, bad)) is none
  }
}
