// Names that the branch would take for one another, as they are typed, saved or opened.
import json
import test_tabs { BrowserTab, css, open_tab }
import ./helpers {
  add_officer, add_payee, apostrophes, blocker_titles, chair, five_officers, in_band, mended_sample,
  naviti, officer, officers_shown, open_draft, open_file, open_saved_or_file, saved_draft,
  sea_spray, treasurer,
}
import ./rules/committee { Name }
import ./rules/payees { Payee }

with test_tabs

fn open_with_chair(name: Name) -> BrowserTab {
  var draft = naviti([[:anyone, :anyone]])
  draft.committee.officers = [officer(name, "Chair", "Naviti")]
  open_draft(draft, "Officers")
}

fn expect_refused(tab: BrowserTab, why: Str) {
  expect tab.has_text(css("dialog .alert"), why)
  tab.click("Cancel")
  expect tab.is_disabled("Undo")
}

test "a space that's added or left out doesn't make another officer" {
  (first, second) =
    each(("E. Tait", "E.Tait"), ("Mary-Ann Tait", "Mary - Ann Tait"), ("山田 太郎", "山田太郎"))
  tab = open_with_chair(Name(first))
  add_officer(tab, second, "Naviti", "Treasurer,")
  expect_refused(tab, "{first} is already an officer.")
}

test "nor does a mark that's written for an apostrophe" {
  tab = open_with_chair("Sione 'Akau")
  for mark in apostrophes {
    add_officer(tab, "Sione {mark}Akau", "Naviti", "Treasurer,")
    expect_refused(tab, "Sione 'Akau is already an officer.")
  }
}

test "a space that's left out doesn't make another payee" {
  tab = open_draft(five_officers(), "Officers")
  add_payee(tab, "Sea Spray", ["Ana"])
  add_payee(tab, "Seaspray", ["Bo"])
  expect tab.has_text(css("dialog .alert"), "Sea Spray is already a payee")
}

test "names that are merely alike are still taken" {
  tab = open_with_chair("E. Tait")
  for name in ["E Tait", "Erlend Tait"] { add_officer(tab, name, "Naviti", "Treasurer,") }
  expect officers_shown(tab) == ["E. Tait", "E Tait", "Erlend Tait"]
}

test "an earlier draft that has one person twice opens, and is finished once one is renamed" {
  var draft = naviti([[chair, treasurer]])
  draft.details.home_island = "Vava'u"
  draft.committee.officers = [
    officer("E. Tait", "Chair", "Vava'u"),
    officer("E.Tait", "Treasurer", "Vava\u{2bd}u"),
  ]
  tab = open_saved_or_file(draft, each(true, false))
  expect tab.texts(css(".findings h3")) == ["Two officers are called E.Tait"]

  tab.click("Change E.Tait")
  tab.type("Name", "Bo")
  tab.click("Save")
  tab.click("Mandate")
  expect tab.texts(css(".band .groups li")) == ["E. Tait + Bo"]
  expect tab.texts(css(".signatories td:nth-child(3)")) == ["Vava'u", "Vava'u"]
  expect tab.texts(css(".summary .badge")) == ["Ready for the branch"]
}

const why_not = "The mandate uses “Anyone else” for every payee that it doesn't name, so the branch couldn't tell who was meant. Use another name."

test "no payee or officer can be called Anyone else" {
  tab = open_draft(five_officers(), "Officers")
  add_payee(tab, "Anyone else", ["Cal"])
  expect_refused(tab, why_not)
  add_officer(tab, "anyone  ELSE", "Naviti", "Manager,")
  expect_refused(tab, why_not)
  tab.click("Change Cal")
  tab.type("Name", "anyone  ELSE")
  tab.click("Save")
  expect_refused(tab, why_not)
}

test "a file with a payee or an officer called Anyone else opens, and that's the one thing to mend" {
  (name, link) = each(("Anyone else", "See the payees"), ("AnyoneElse", "See the officers"))
  var draft = five_officers(aside: :connected)
  if link == "See the payees" {
    draft.payees = [Payee { id: "shop", name: Name(name), connections: ["Cal", "Dee"] }]
  } else {
    draft.committee.officers[2].name = Name(name)
  }

  tab = open_tab("/")
  open_file(tab, json.encode(draft))
  tab.click("Mandate")
  expect tab.count(css(".document")) == 0 and tab.count(css(".blockers li")) == 1
  expect tab.has_text(css(".blockers h3"), "can't be called {name}")
  tab.click(link)
  tab.click("Change {name}")
  tab.type("Name", "Reef Store")
  tab.click("Save")
  expect tab.is_visible("Ready for the branch")
}

test "an officer who is entered again for a second office is refused" {
  tab = open_tab("/")
  add_officer(tab, "erlend tait", "Norra", "Secretary")
  expect tab.has_text(css("dialog .alert"), "Erlend Tait is already an officer.")
  tab.click("Cancel")
  expect tab.count(css(".island strong")) == 6 and tab.is_disabled("Undo")
}

test "a name that reads like a payee's or an officer's is refused to both" {
  tab = open_draft(naviti([[:anyone, :anyone]]), "Officers")
  add_payee(tab, "Sea Spray", ["Ana", "Dee"])
  before = saved_draft(tab)
  for (typed, taken) in [("sea  spray", "Sea Spray"), ("ANA", "Ana")] {
    add_payee(tab, typed, ["Bo"])
    expect tab.has_text(css("dialog .alert"), "{taken} is already a payee")
    tab.click("Cancel")
  }

  add_officer(tab, "Sea Spray", "Naviti", "Manager")
  expect tab.has_text(css("dialog .alert"), "Sea Spray is already a payee.")
  expect saved_draft(tab) == before
}

test "a saved payee who has an officer's name stops the mandate until that's mended" {
  var draft = naviti([[:anyone, :anyone]])
  draft.payees = [Payee { id: "shop", name: "ANA", connections: ["Bo"] }]
  tab = open_draft(draft, "Officers")
  expect blocker_titles(tab) == ["Two payees are called ANA"]
  tab.click("Change ANA")
  tab.type("Name", "Ana's Store")
  tab.click("Save")
  expect tab.is_visible("Ready for the branch")
}

test "a saved draft that has one person twice gets no mandate until that's mended" {
  var draft = mended_sample()
  draft.committee.officers[3].name = "Erlend\u{a0}Tait"
  tab = open_draft(draft, "Mandate")
  expect tab.count(css(".document")) == 0
  expect blocker_titles(tab) == ["Two officers are called Erlend Tait"]

  tab.click("See the officers")
  tab.click(css(`[aria-label="Norra"] button:last-child`))
  tab.type("Name", "Erlend Tait Jr")
  tab.click("Save")
  tab.click("Mandate")
  expect tab.texts(in_band("B", ".groups li")).has("Erlend Tait + Erlend Tait Jr")
}

// What a dialog says when it's saved with each of these names, and nothing else.
fn refusals(button: Str, names: [Str]) -> List<Text> {
  var draft = five_officers()
  draft.payees = [sea_spray(["Ana"])]
  tab = open_draft(draft, "Officers")
  tab.click(button)
  names.flat_map(name => {
    tab.type("Name", name)
    tab.click("Save")
    tab.texts(css("dialog .alert"))
  })
}

test "an officer's name is checked before their island" {
  expect refusals("Add officer", ["seaspray", "ana", "Anyone else", "Fay"]) == [
    "Sea Spray is already a payee. If this is the same person, remove them from the payees first, since every officer is one. If not, add something that tells them apart.",
    "Ana is already an officer. If this is the same person, add the office to their entry. If not, add something that tells them apart.",
    why_not,
    "Enter the island that they live on.",
  ]
}

test "a payee's name is checked before their connections" {
  expect refusals("Add payee", ["ana", "seaspray", "Anyone else", "Fay"]) == [
    "Ana is already a payee, or an officer. If this is someone else, add something that tells them apart.",
    "Sea Spray is already a payee, or an officer. If this is someone else, add something that tells them apart.",
    why_not,
    "Choose at least one officer that they're connected to.",
  ]
}
