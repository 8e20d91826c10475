// What several tests share: drafts to start from, steps to take, and ways to read the page.
import json
import test_tabs { BrowserTab, css, open_tab }
import ./rules/amounts { Limit, Limits }
import ./rules/committee { Committee, Name, Officer }
import ./rules/draft { Details, Draft, Instruction }
import ./rules/payees { Payee }
import ./rules/sample { sample }
import ./rules/signing { Aside, Rule, Seat, Way }

pub const chair = Seat.office("Chair")
pub const treasurer = Seat.office("Treasurer")
pub const secretary = Seat.office("Secretary")
pub const member = Seat.office("Committee member")

// The marks are those that README.md lists.
pub const apostrophes: List<Text> = [
  "'", "`", "\u{b4}", "\u{2b9}", "\u{2bb}", "\u{2bc}", "\u{2bd}", "\u{2be}", "\u{2bf}", "\u{2018}",
  "\u{2019}", "\u{201b}", "\u{2032}", "\u{a78c}", "\u{ff07}",
]

pub const hyphens: List<Text> = [
  "-",
  "\u{2010}",
  "\u{2011}",
  "\u{2012}",
  "\u{2013}",
  "\u{2014}",
  "\u{2212}",
]

pub const spaces: List<Text> = ["", " ", "  ", "\t", "\u{a0}", "\u{2009}", "\u{202f}", "\u{3000}"]

// The example, with its gap closed.
pub fn mended_sample() -> Draft {
  var draft = sample()
  draft.instructions[0].limits.end = :up_to
  draft
}

// A small cooperative with no relatives, and one instruction for every amount.
pub fn naviti(ways: List<List<Seat>>) -> Draft {
  officers: List<Officer> = [
    officer("Ana", "Chair", "Naviti"),
    officer("Bo", "Treasurer", "Waya"),
    officer("Cal", "Secretary", "Naviti"),
    officer("Dee", "Committee member", "Naviti"),
  ]

  limits = Limits { start: :from, low: 1, end: :no_limit, high: 0 }
  Draft {
    details: Details { cooperative: "Yasawa Fishers", home_island: "Naviti" },
    committee: Committee { officers },
    instructions: [Instruction { id: "first", limits, rule: signed_by(ways) }],
  }
}

// Five officers on one island, of whom any two sign. Their ids are Ana, Bo, Cal, Dee and Eli,
// whatever `names` they're given.
pub fn five_officers(aside: Aside = :nobody, names: List<Name> = []) -> Draft {
  var draft = with_aside([[:anyone, :anyone]], aside: aside)
  draft.committee.officers[1].island = "Naviti"
  draft.committee.officers.push(officer("Eli", "Committee member", "Naviti"))
  for at, name in names { draft.committee.officers[at].name = name }
  draft
}

// The same cooperative, with one way to sign up to a limit and another above it.
pub fn two_bands(lower: List<Seat>, limit: Limit, higher: List<Seat>) -> Draft {
  up_to = Limits { start: :from, low: 1, end: :up_to, high: limit }
  above = Limits { start: :above, low: limit, end: :no_limit, high: 0 }
  Draft {
    ..naviti([lower]),
    instructions: [
      Instruction { id: "lower", limits: up_to, rule: signed_by([lower]) },
      Instruction { id: "higher", limits: above, rule: signed_by([higher]) },
    ],
  }
}

// The same cooperative, whose one instruction has some officers stand aside.
pub fn with_aside(
  ways: List<List<Seat>>,
  aside: Aside = :connected,
  stand_in: List<Seat>? = none,
) -> Draft {
  var draft = naviti(ways)
  draft.instructions[0].rule = signed_by(ways, aside: aside, stand_in: stand_in)
  draft
}

// A boat, and the ids of the officers that it's connected to.
pub fn sea_spray(connections: List<Text>) -> Payee {
  Payee { id: "boat", name: "Sea Spray", connections }
}

pub fn officer(name: Name, office: Text, island: Name) -> Officer {
  Officer { id: name, name, island, offices: [office] }
}

pub fn signed_by(
  ways: List<List<Seat>>,
  bars_relatives: Bool = false,
  aside: Aside = :nobody,
  stand_in: List<Seat>? = none,
) -> Rule {
  Rule {
    ways: ways.map(seats => Way { seats }),
    bars_relatives,
    aside,
    stand_in: stand_in.map(seats => Way { seats }),
  }
}

// Presses the button that mends the example.
pub fn close_the_gap(tab: BrowserTab) { tab.click("End instruction 1 at £500") }

pub fn remove_officer(tab: BrowserTab, name: Str) {
  tab.click("Change {name}")
  tab.click("Remove officer")
}

pub fn remove_payee(tab: BrowserTab, name: Str) {
  tab.click("Change {name}")
  tab.click("Remove payee")
}

pub fn add_officer(tab: BrowserTab, name: Str, island: Str, offices: Str) {
  tab.click("Add officer")
  tab.type("Name", name)
  tab.type("Lives on", island)
  tab.paste("Offices", offices)
  tab.click("Save")
}

pub fn add_payee(tab: BrowserTab, name: Str, connected: [Str]) {
  tab.click("Add payee")
  tab.type("Name", name)
  for it in connected { tick(tab, it) }
  tab.click("Save")
}

// Connects or disconnects an officer, in a payee's dialog.
pub fn tick(tab: BrowserTab, name: Str) { tab.click(css("dialog label", text: name)) }

// Types into a field, and enters it.
pub fn fill(tab: BrowserTab, field: Str, text: Str) {
  tab.type(field, text)
  tab.press("enter")
}

pub fn relate(tab: BrowserTab, one: Str, other: Str) {
  tab.type("First relative", one)
  tab.type("Second relative", other)
  tab.click("Add relationship")
}

// The control that has this label in one instruction's card.
pub fn in_card(number: Int, label: Str) -> Text {
  css("#instruction-{number} [aria-label=\"{label}\"]")
}

pub fn button_in_card(number: Int, text: Str) -> Text {
  css("#instruction-{number} button", text: text)
}

// What matches the selector in one of the mandate's bands.
pub fn in_band(letter: Str, selector: Str) -> Text {
  css("[aria-label=\"Band {letter}\"] {selector}")
}

// A target for each element under `within` that matches the selector.
pub fn each_match(tab: BrowserTab, within: Str, selector: Str) -> List<Text> {
  var found = List<Text>()
  if tab.count(css("{within} {selector}")) == 0 { return found }
  for nth in 1..=tab.count(css("{within} > *")) {
    child = "{within} > :nth-child({nth})"
    if tab.count(css("{child}:is({selector})")) == 1 { found.push(css(child)) }
    found.append(each_match(tab, child, selector))
  }

  found
}

pub fn try_payment(tab: BrowserTab, amount: Str, signers: [Str], to: Str? = none) -> List<Text> {
  tab.click("Try a payment")
  if tab.is_visible("Clear signatures") { tab.click("Clear signatures") }
  tab.type("Amount", amount)
  if to is some(payee) { tab.type("Pay to", payee) }
  for name in signers { pick_signer(tab, name) }
  answer(tab)
}

pub fn pick_signer(tab: BrowserTab, name: Str) { tab.click(css(".signer[aria-label=\"{name}\"]")) }

pub fn answer(tab: BrowserTab) -> List<Text> { tab.texts(css(".answer :is(.stamp, p)")) }

pub fn is_paid(tab: BrowserTab, payee: Str, signers: [Str], amount: Str = "100") -> Bool {
  try_payment(tab, amount, signers, to: payee)[0] == "Pay"
}

pub fn officers_shown(tab: BrowserTab) -> List<Text> { tab.texts(css(".island strong")) }

// Each payee's name, and then who they're connected to.
pub fn payees_shown(tab: BrowserTab) -> List<Text> {
  tab.texts(css("#payees li :is(strong, small)"))
}

pub fn instruction_headings(tab: BrowserTab) -> List<Text> { tab.texts(css(".instruction h2")) }

pub fn blocker_titles(tab: BrowserTab) -> List<Text> { tab.texts(css(".blockers h3")) }

pub fn warning_titles(tab: BrowserTab) -> List<Text> { tab.texts(css(".warnings h3")) }

// Each title is followed by its detail.
pub fn blockers_in_full(tab: BrowserTab) -> List<Text> { tab.texts(css(".blockers :is(h3, p)")) }

pub fn warnings_in_full(tab: BrowserTab) -> List<Text> { tab.texts(css(".warnings :is(h3, p)")) }

// The warnings beside the form, each worded as one of the mandate's notes.
pub fn warnings_as_notes(tab: BrowserTab) -> List<Text> {
  warnings_in_full(tab).chunks(2).map(parts => parts.join(". "))
}

pub fn on_mandate(tab: BrowserTab, selector: Str) -> List<Text> {
  tab.click("Mandate")
  tab.texts(css(".document {selector}"))
}

// The elements that hold the mandate's words.
pub fn mandate_text() -> Text {
  css(".document :is(h2, h3, h4, p, dl > div, li, tr, .blanks span)")
}

// The branch acts on these words, so a change to this file needs reading as a clerk would read it.
pub const sample_mandate: Str = embed "views/golden/sample_mandate.txt"

// `golden` is one of the files in views/golden, and the mandate has to be open.
pub fn expect_mandate_reads(tab: BrowserTab, golden: Str) {
  expect tab.texts(mandate_text()) == golden.lines().map(text => Text(text))
}

pub fn open_instructions() -> BrowserTab {
  tab = open_tab("/")
  tab.click("Instructions")
  tab
}

// The example's mandate, once its gap has been closed.
pub fn open_mandate() -> BrowserTab {
  tab = open_tab("/")
  tab.click("Mandate")
  close_the_gap(tab)
  tab
}

// Tabs of one browser share their draft, so name another `browser` for one that doesn't.
pub fn open_draft(draft: Draft, step: Str, browser: Str = "tab") -> BrowserTab {
  tab = open_tab("/", browser: browser)
  tab.store(:local, "mandate", json.encode(draft))
  tab.click(step)
  tab
}

pub fn open_file(tab: BrowserTab, text: Str) {
  tab.add_file("draft.json", "application/json", text.bytes)
  tab.type(css("input[type=file]"), "draft.json")
}

// Opens a draft as one that the browser had saved, or else from a file.
pub fn open_saved_or_file(draft: Draft, is_saved: Bool) -> BrowserTab {
  if is_saved { return open_draft(draft, "Officers") }
  tab = open_tab("/")
  open_file(tab, json.encode(draft))
  tab
}

// What the browser has saved. Until the first change it has nothing, and shows the example.
pub fn saved_draft(tab: BrowserTab) -> Draft {
  saved = tab.stored(:local, "mandate") else return sample()
  json.try_decode<Draft>(saved) else panic("the saved draft can't be read")
}
