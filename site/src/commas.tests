// A name with a comma in it reads as one name, in every list of officers or payees.
import test_tabs { BrowserTab, css }
import ./helpers { five_officers, open_draft }
import ./rules/payees { Payee }

with test_tabs

test "a list that has a name with a comma is parted by semicolons, and no other is" {
  var draft = five_officers(aside: :connected, names: [
    "John Tait", "John Tait, Jr.", "Reid, Callum", "Ana", "Bo",
  ])
  draft.payees = [
    Payee { id: "boat", name: "Sea Spray", connections: ["Bo", "Dee"] },
    Payee { id: "shop", name: "Reef Store", connections: ["Ana", "Dee", "Eli"] },
  ]

  tab = open_draft(draft, "Mandate")
  expect tab.texts(css(".band .groups li"))
    == ["Any two of John Tait; John Tait, Jr.; Reid, Callum; Ana; and Bo"]
  expect tab.texts(css(".exception"))[5..] == [
    "On a payment to Sea Spray, the signatures of John Tait, Jr.; and Ana don't count.",
    "On a payment to Reef Store, the signatures of John Tait, Ana and Bo don't count.",
  ]

  expect tab.texts(css(".examples td:nth-child(3)"))[0] == "John Tait + John Tait, Jr."
}
