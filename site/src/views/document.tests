import test_tabs { BrowserTab, css }
import ../helpers {
  chair, expect_mandate_reads, mandate_text, member, mended_sample, open_draft, open_mandate,
  sample_mandate, sea_spray, treasurer, warnings_as_notes, with_aside,
}
import ../rules/payees { Payee }
import ../rules/committee { Committee, Officer, Tie }
import ../rules/sample { sample }
import ../rules/signing { Seat, Way }

with test_tabs

// A4, less the margins in style.css.
const sheet_width = 688

fn start_printing(tab: BrowserTab) {
  tab.resize(sheet_width, 1000)
  tab.set_printing(true)
}

fn expect_fits_the_sheet(tab: BrowserTab) {
  for box in tab.bounding_boxes(mandate_text()) {
    expect box.x >= 0.0 and box.x + box.width <= F64(sheet_width) and box.height >= 10.0
  }

  expect not tab.overflows_horizontally(css("html"))
}

test "the directions ask for a whole group, round up, and count each person once" {
  expect open_mandate().texts(css(".document > section:first-of-type li")) == [
    "Find the band for its amount, after rounding up to a whole amount. Every whole amount is in exactly one band, and each band includes both its limits.",
    "Pay it only if everyone in one of that band's groups has signed. Extra signatures do no harm.",
    "Count each person once, however many offices they hold.",
  ]
}

test "the example's mandate is right to the word, on the screen and on paper" {
  tab = open_mandate()
  expect_mandate_reads(tab, sample_mandate)
  start_printing(tab)
  expect_mandate_reads(tab, sample_mandate)
  expect_fits_the_sheet(tab)
}

test "paper gets the mandate, and none of the form around it" {
  tab = open_mandate()
  around = [".masthead", ".steps", ".findings", ".toast", "button.primary"]
  for part in around { expect tab.is_visible(css(part)) }
  start_printing(tab)
  for part in around { expect not tab.is_visible(css(part)) }
  expect tab.texts(css("body")) == tab.texts(css(".document"))
}

test "long names and long lists stay on the sheet" {
  var draft = sample()
  draft.committee = Committee {
    officers: List.filled_by(10, at => Officer {
      id: "{at}",
      name: "Ratu Epenisa Rokocakobau Tuivanuavou-Nailatikau {at}",
      island: "Taumatawhakatangihangakoauau",
      offices: ["Assistant harbour superintendent", "Committee member"],
    }),
  }

  draft.instructions.truncate(1)
  draft.instructions[0].limits.end = :no_limit

  // With two choices in the way, its groups are listed, and with one, they're a line.
  (first, entries) = each((Seat.anyone, 252), (member, 1))
  draft.instructions[0].rule.ways = [Way { seats: [first, member, member, member, member] }]
  tab = open_draft(draft, "Mandate")
  start_printing(tab)
  expect tab.texts(css(".groups li")).size == entries
  expect_fits_the_sheet(tab)

  // There's room to sign.
  for box in tab.bounding_boxes(css("td.specimen")) {
    expect box.width >= 100.0 and box.height >= 40.0
  }
}

test "every warning beside the form is printed, and a bar on relatives is spelled out" {
  var draft = mended_sample()
  draft.details.home_island = "Selkie Holm"
  draft.instructions[1].rule.bars_relatives = true
  tab = open_draft(draft, "Mandate")
  beside = warnings_as_notes(tab)

  // Each band has a crossing, the second has an idle way, and the last two are shortcuts.
  expect beside.size == 7 and tab.texts(css(".notes li")) == beside
  expect tab.texts(css(".rule"))[1]
    == "Signed by the Treasurer plus any Committee member; or the Chair plus the Secretary. No two of them may be of one family."
}

test "a refusal isn't colored as a payment" {
  tab = open_mandate()
  expect tab.texts(css(".examples .success")) == List.filled(8, Text("Pay"))
  expect tab.texts(css(".examples .danger")) == List.filled(8, Text("Refuse"))
}

const payees_mandate: Str = embed "golden/payees_mandate.txt"

test "a mandate with payees is right to the word, on the screen and on paper" {
  var draft = with_aside([[chair, treasurer]], aside: :families, stand_in: [:anyone, :anyone])
  draft.committee.ties = [Tie { one: "Bo", kinship: :sibling, other: "Cal" }]
  draft.payees = [Payee { id: "shop", name: "Reef Store", connections: ["Dee"] }]
  tab = open_draft(draft, "Mandate")
  expect_mandate_reads(tab, payees_mandate)
  start_printing(tab)
  expect_mandate_reads(tab, payees_mandate)
  expect_fits_the_sheet(tab)
}

test "while nobody stands aside, a payee changes no word of the mandate" {
  var draft = mended_sample()
  draft.payees = [sea_spray(["Erlend Tait"])]
  expect_mandate_reads(open_draft(draft, "Mandate"), sample_mandate)
}

test "a stand-in that nobody needs isn't offered to the branch, and signs in no band" {
  draft = with_aside([[chair], [treasurer]], stand_in: [:person("Dee")])
  tab = open_draft(draft, "Mandate")
  expect not tab.has_text(css(".band"), "stand-in")
  expect tab.texts(css(".signatories td:nth-child(4)")) == ["A", "A", "None", "None"]
}
