// A long list of groups is said in one line. These are the cases that the cooperative gave.
import test_tabs { BrowserTab, css }
import ./helpers {
  chair, member, naviti, officer, open_draft, remove_officer, secretary, treasurer,
}
import ./rules/committee { Name, Tie }
import ./rules/draft { Draft }
import ./rules/signing { Seat }

with test_tabs

// Ana, Bo and Cal, with five Committee members and any more, all on Naviti.
fn eight(ways: List<List<Seat>>, more: List<Name> = []) -> Draft {
  var draft = naviti(ways)
  draft.committee.officers[1].island = "Naviti"
  others: List<Name> = ["Eli", "Fay", "Gus", "Hal"]
  for name in others + more {
    draft.committee.officers.push(officer(name, "Committee member", "Naviti"))
  }

  draft
}

fn on_mandate(tab: BrowserTab, selector: Str) -> List<Text> {
  tab.click("Mandate")
  tab.texts(css(".document {selector}"))
}

// The first band's heading for its groups, and then its entries.
fn band_a(tab: BrowserTab) -> List<Text> {
  on_mandate(tab, `[aria-label="Band A"] :is(h4:has(+ .groups), .groups li)`)
}

fn explains_lines(tab: BrowserTab) -> Bool {
  on_mandate(tab, "> section:first-of-type li").has(
    "A line that says “any … of” stands for several groups. Each is made of everyone who is named before “any”, with as many different people as it says from those named after “of”."
  )
}

const heading = "Any of these groups can sign"

test "any three officers are one line on the mandate, and 56 groups on the card" {
  tab = open_draft(eight([[:anyone, :anyone, :anyone]]), "Instructions")
  tab.click("Show all 56")
  expect tab.count(css("#instruction-1 .groups li")) == 56
  expect band_a(tab) == [heading, "Any three of Ana, Bo, Cal, Dee, Eli, Fay, Gus and Hal"]
  expect explains_lines(tab)
  expect on_mandate(tab, ".signatories td:nth-child(4)") == List.filled(8, Text("A"))
}

// As it was printed before there were lines.
const six_groups_mandate: Str = embed "views/golden/six_groups_mandate.txt"

test "ten groups are a line that starts with the Treasurer, and six are listed" {
  tab = open_draft(eight([[member, member, treasurer]]), "Mandate")
  expect band_a(tab) == [heading, "Bo + any two of Dee, Eli, Fay, Gus and Hal"]
  tab.click("Officers")
  remove_officer(tab, "Hal")
  expect on_mandate(tab, ":is(h2, h3, h4, p, dl > div, li, tr, .blanks span)")
    == six_groups_mandate.lines().map(text => Text(text))
  tab.click("Undo")
  expect band_a(tab) == [heading, "Bo + any two of Dee, Eli, Fay, Gus and Hal"]
}

test "a line comes before the group of an earlier way" {
  tab = open_draft(eight([[chair, treasurer], [secretary, member, member]]), "Mandate")
  expect band_a(tab) == [heading, "Cal + any two of Dee, Eli, Fay, Gus and Hal", "Ana + Bo"]
}

test "a choice of one is said as any one" {
  tab = open_draft(eight([[:person("Cal"), member]], more: ["Ivy", "Jon"]), "Mandate")
  expect band_a(tab) == [heading, "Cal + any one of Dee, Eli, Fay, Gus, Hal, Ivy and Jon"]
}

test "a way with two choices has its groups listed" {
  var draft = eight([[:office("Trustee"), member]])
  for at in 0..2 { draft.committee.officers[at].offices = ["Trustee"] }
  tab = open_draft(draft, "Mandate")
  expect band_a(tab) == [
    "Any one of these 10 groups can sign", "Ana + Dee", "Ana + Eli", "Ana + Fay", "Ana + Gus",
    "Ana + Hal", "Bo + Dee", "Bo + Eli", "Bo + Fay", "Bo + Gus", "Bo + Hal",
  ]

  expect not explains_lines(tab)
}

test "barring two cousins turns a line back into its groups, less theirs" {
  var draft = eight([[:anyone, :anyone]])
  draft.committee.ties = [Tie { one: "Dee", kinship: :cousin, other: "Eli" }]
  tab = open_draft(draft, "Mandate")
  expect band_a(tab) == [heading, "Any two of Ana, Bo, Cal, Dee, Eli, Fay, Gus and Hal"]
  tab.click("Bar relatives in instruction 1")
  expect band_a(tab)[0] == "Any one of these 27 groups can sign"
  expect band_a(tab).has("Dee + Fay") and not band_a(tab).has("Dee + Eli")
}
