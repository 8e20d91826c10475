// A long list of groups is said in one line. These are the cases that the cooperative gave.
import test_tabs { BrowserTab, css }
import ./helpers {
  chair, expect_mandate_reads, member, naviti, officer, on_mandate, open_draft, remove_officer,
  sea_spray, secretary, signed_by, treasurer,
}
import ./rules/amounts { Limits }
import ./rules/committee { Name, Tie }
import ./rules/draft { Draft, Instruction }
import ./rules/payees { Payee }
import ./rules/signing { Seat, Way }

with test_tabs

// Ana, Bo and Cal, with five Committee members and any more, all on Naviti.
fn eight(ways: List<List<Seat>>, more: List<Name> = []) -> Draft {
  var draft = naviti(ways)
  draft.committee.officers[1].island = "Naviti"
  others: List<Name> = ["Eli", "Fay", "Gus", "Hal"]
  for name in others + more {
    draft.committee.officers.push(officer(name, "Committee member", "Naviti"))
  }

  draft
}

// The first band's heading for its groups, and then its entries.
fn band_a(tab: BrowserTab) -> List<Text> {
  on_mandate(tab, `[aria-label="Band A"] :is(h4:has(+ .groups), .groups li)`)
}

fn explains_lines(tab: BrowserTab) -> Bool {
  on_mandate(tab, "> section:first-of-type li").has(
    "A line that says “any … of” stands for several groups. Each is made of everyone who is named before “any”, with as many different people as it says from those named after “of”."
  )
}

const heading = "Any of these groups can sign"

test "any three officers are one line on the mandate, and 56 groups on the card" {
  tab = open_draft(eight([[:anyone, :anyone, :anyone]]), "Instructions")
  tab.click("Show all 56")
  expect tab.count(css("#instruction-1 .groups li")) == 56
  expect band_a(tab) == [heading, "Any three of Ana, Bo, Cal, Dee, Eli, Fay, Gus and Hal"]
  expect explains_lines(tab)
  expect on_mandate(tab, ".signatories td:nth-child(4)") == List.filled(8, Text("A"))
}

// As it was printed before there were lines.
const six_groups_mandate: Str = embed "views/golden/six_groups_mandate.txt"

test "ten groups are a line that starts with the Treasurer, and six are listed" {
  tab = open_draft(eight([[member, member, treasurer]]), "Mandate")
  expect band_a(tab) == [heading, "Bo + any two of Dee, Eli, Fay, Gus and Hal"]
  tab.click("Officers")
  remove_officer(tab, "Hal")
  tab.click("Mandate")
  expect_mandate_reads(tab, six_groups_mandate)
  tab.click("Undo")
  expect band_a(tab) == [heading, "Bo + any two of Dee, Eli, Fay, Gus and Hal"]
}

test "a line comes before the group of an earlier way" {
  tab = open_draft(eight([[chair, treasurer], [secretary, member, member]]), "Mandate")
  expect band_a(tab) == [heading, "Cal + any two of Dee, Eli, Fay, Gus and Hal", "Ana + Bo"]
}

test "a choice of one is said as any one" {
  tab = open_draft(eight([[:person("Cal"), member]], more: ["Ivy", "Jon"]), "Mandate")
  expect band_a(tab) == [heading, "Cal + any one of Dee, Eli, Fay, Gus, Hal, Ivy and Jon"]
}

test "a way with two choices has its groups listed" {
  var draft = eight([[:office("Trustee"), member]])
  for at in 0..2 { draft.committee.officers[at].offices = ["Trustee"] }
  tab = open_draft(draft, "Mandate")
  expect band_a(tab) == [
    "Any one of these 10 groups can sign", "Ana + Dee", "Ana + Eli", "Ana + Fay", "Ana + Gus",
    "Ana + Hal", "Bo + Dee", "Bo + Eli", "Bo + Fay", "Bo + Gus", "Bo + Hal",
  ]

  expect not explains_lines(tab)
}

test "barring two cousins turns a line back into its groups, less theirs" {
  var draft = eight([[:anyone, :anyone]])
  draft.committee.ties = [Tie { one: "Dee", kinship: :cousin, other: "Eli" }]
  tab = open_draft(draft, "Mandate")
  expect band_a(tab) == [heading, "Any two of Ana, Bo, Cal, Dee, Eli, Fay, Gus and Hal"]
  tab.click("Bar relatives in instruction 1")
  expect band_a(tab)[0] == "Any one of these 27 groups can sign"
  expect band_a(tab).has("Dee + Fay") and not band_a(tab).has("Dee + Eli")
}

test "each payee's stand-in is a line, without those who stand aside" {
  var draft = eight([[chair, treasurer]])
  draft.instructions[0].rule =
    signed_by([[chair, treasurer]], aside: :connected, stand_in: [:anyone, :anyone, :anyone])
  draft.payees = [sea_spray(["Ana", "Dee"])]
  tab = open_draft(draft, "Mandate")
  expect band_a(tab)
    == ["The only group that can sign, except as set out for the payees below", "Ana + Bo"]
  expect on_mandate(tab, ".exception:has(li) :is(p, li)") == [
    "On a payment to Ana, Ana's signature doesn't count. The stand-in applies, and any of these groups can sign instead:",
    "Any three of Bo, Cal, Dee, Eli, Fay, Gus and Hal",
    "On a payment to Bo, Bo's signature doesn't count. The stand-in applies, and any of these groups can sign instead:",
    "Any three of Ana, Cal, Dee, Eli, Fay, Gus and Hal",
    "On a payment to Sea Spray, the signatures of Ana and Dee don't count. The stand-in applies, and any of these groups can sign instead:",
    "Any three of Bo, Cal, Eli, Fay, Gus and Hal",
  ]

  expect explains_lines(tab)
  tab.click("Instructions")
  expect tab.has_text(css("#instruction-1"), "any one of these 20 groups can sign instead:")
  tab.click("Show all 20")
  expect tab.count(css(".exception:last-child li")) == 20
}

test "a payee who is left with six groups has them listed, beside another's line" {
  var draft = eight([[chair]])
  draft.instructions[0].rule = signed_by([[chair]], aside: :connected, stand_in: [member, member])
  draft.payees = [sea_spray(["Ana", "Dee"])]
  tab = open_draft(draft, "Mandate")
  expect on_mandate(tab, ".exception li") == [
    "Any two of Dee, Eli, Fay, Gus and Hal", "Eli + Fay", "Eli + Gus", "Eli + Hal", "Fay + Gus",
    "Fay + Hal", "Gus + Hal",
  ]

  expect tab.has_text(css(".band"), "any one of these 6 groups can sign instead:")
}

test "a stand-in that nobody needs doesn't have the steps explain a line" {
  var draft = eight([[chair]])
  draft.instructions[0].rule = signed_by([[chair]], aside: :connected, stand_in: [:anyone])
  draft.instructions[0].rule.ways.push(Way { seats: [treasurer] })
  expect not explains_lines(open_draft(draft, "Mandate"))
}

fn three_bands() -> Draft {
  var draft = eight([[chair]], more: ["Ivy", "Jon"])
  draft.payees = [
    sea_spray(["Ana", "Dee"]),
    Payee { id: "shop", name: "Reef Store", connections: ["Bo"] },
  ]
  draft.instructions = [
    Instruction {
      id: "small",
      limits: Limits { start: :from, low: 1, end: :up_to, high: 500 },
      rule: signed_by([[:anyone, :anyone]], aside: :connected),
    },
    Instruction {
      id: "middling",
      limits: Limits { start: :from, low: 501, end: :up_to, high: 5000 },
      rule: signed_by(
        [[treasurer, member, member]],
        aside: :connected,
        stand_in: List.filled(3, Seat.anyone),
      ),
    },
    Instruction {
      id: "large",
      limits: Limits { start: :from, low: 5001, end: :no_limit, high: 0 },
      rule: signed_by(
        [[chair, treasurer, member, member]],
        aside: :connected,
        stand_in: List.filled(4, Seat.anyone),
      ),
    },
  ]

  draft
}

test "493 groups are seven lines, which fit a sheet of paper and a phone" {
  set_time_limit(120s)
  tab = open_draft(three_bands(), "Mandate")
  expect on_mandate(tab, ".band :is(.letter, li)") == [
    "Band A",
    "Any two of Ana, Bo, Cal, Dee, Eli, Fay, Gus, Hal, Ivy and Jon",
    "Band B",
    "Bo + any two of Dee, Eli, Fay, Gus, Hal, Ivy and Jon",
    "Any three of Ana, Cal, Dee, Eli, Fay, Gus, Hal, Ivy and Jon",
    "Band C",
    "Ana + Bo + any two of Dee, Eli, Fay, Gus, Hal, Ivy and Jon",
    "Any four of Bo, Cal, Dee, Eli, Fay, Gus, Hal, Ivy and Jon",
    "Any four of Ana, Cal, Dee, Eli, Fay, Gus, Hal, Ivy and Jon",
    "Any four of Bo, Cal, Eli, Fay, Gus, Hal, Ivy and Jon",
  ]

  for (width, is_printing) in [(360, false), (688, true)] {
    tab.resize(width, 1000)
    tab.set_printing(is_printing)
    expect not tab.overflows_horizontally(css("html"))

    // A line has the width of its list, and not of one of its columns.
    for box in tab.bounding_boxes(css(".band li")) {
      expect box.x >= 0.0 and box.x + box.width <= F64(width) and box.width > F64(width) / 2.0
    }
  }
}
