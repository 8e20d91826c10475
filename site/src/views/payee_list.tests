import json
import test_tabs { BrowserTab, css, open_tab }
import ../helpers {
  add_payee, blocker_titles, five_officers, naviti, open_draft, open_file, payees_shown,
  remove_officer, remove_payee, saved_draft, sea_spray, tick,
}
import ../rules/draft { Draft }

with test_tabs

fn open_officers() -> BrowserTab { open_draft(naviti([[:anyone, :anyone]]), "Officers") }

test "a payee is added, changed and removed, each as one step of Undo" {
  tab = open_officers()
  expect tab.is_visible("There are no other payees.")
  add_payee(tab, "Sea Spray", ["Dee", "Ana"])
  expect payees_shown(tab) == ["Sea Spray", "Connected to Ana and Dee"]
  expect tab.count(css(".family")) == 0

  tab.click("Change Sea Spray")
  tab.type("Name", "Sea Spray II")
  for name in ["Ana", "Bo"] { tick(tab, name) }
  tab.click("Save")
  remove_payee(tab, "Sea Spray II")
  expect payees_shown(tab).is_empty()
  tab.click("Undo")
  expect payees_shown(tab) == ["Sea Spray II", "Connected to Bo and Dee"]
  tab.click("Undo")
  tab.reload()
  expect payees_shown(tab) == ["Sea Spray", "Connected to Ana and Dee"]
}

test "a half-filled payee is refused" {
  tab = open_officers()
  add_payee(tab, " ", [])
  expect tab.is_visible("Enter the payee's name.")
  tab.type("Name", "Reef Store")
  tab.click("Save")
  expect tab.is_visible("Choose at least one officer that they're connected to.")
  tab.click("Cancel")
  expect payees_shown(tab).is_empty() and tab.is_disabled("Undo")
}

test "twelve payees fill the form" {
  tab = open_officers()
  for n in 1..=max_payees { add_payee(tab, "No. {n}", ["Ana"]) }
  expect saved_draft(tab).payees.size == 12 and tab.is_disabled("Add payee")
}

test "a payee whose only officer is removed has to be connected again" {
  tab = open_officers()
  add_payee(tab, "Reef Store", ["Dee"])
  remove_officer(tab, "Dee")
  expect payees_shown(tab) == ["Reef Store", "Connected to no officer"]
  expect blocker_titles(tab) == ["Reef Store is connected to no officer"]
  tab.click("See the payees")
  expect tab.is_focused(css("#payees"))
  tab.click("Change Reef Store")
  tick(tab, "Cal")
  tab.click("Save")
  expect tab.is_visible("Ready for the branch")
}

test "a connection that a file gives twice is shown once" {
  var draft = five_officers()
  draft.payees = [sea_spray(["Ana", "Ana"])]
  tab = open_tab("/")
  open_file(tab, json.encode(draft))
  expect payees_shown(tab) == ["Sea Spray", "Connected to Ana"]
    and tab.is_visible("Ready for the branch")
}

type Place = Int where 0 <= it <= 4
type Places = List<Place> where 1 <= it.size <= 6

fn with_boat(places: [Place]) -> Draft {
  var draft = five_officers(aside: :connected)
  draft.payees = [sea_spray(places.map(at => copy draft.committee.officers[at].id))]
  draft
}

test "repeating connections changes nothing in any part of the form" (places: Places) {
  set_time_limit(120s)
  var firsts = List<Place>()
  for at in places {
    if not firsts.has(at) { firsts.push(at) }
  }

  repeated = open_draft(with_boat(places), "Officers")
  once = open_draft(with_boat(firsts), "Officers", browser: "another")
  for step in ["Officers", "Instructions", "Mandate"] {
    for tab in [repeated, once] { tab.click(step) }
    expect repeated.screen() == once.screen()
  }
}

type Change = rename | add_bo | add_cal | drop_ana

fn make(tab: BrowserTab, change: Change) {
  match change {
    :rename => tab.type("Name", "Sea Spray II")
    :add_bo => tick(tab, "Bo")
    :add_cal => tick(tab, "Cal")
    :drop_ana => tick(tab, "Ana")
  }

  tab.click("Save")
}

test "two tabs that change a payee at once both get their way" {
  changes = [Change.all[each(0..Change.all.size)], Change.all[each(0..Change.all.size)]]
  (first, second) = (open_officers(), open_tab("/"))
  add_payee(first, "Sea Spray", ["Ana", "Dee"])
  for tab in [first, second] { tab.click("Change Sea Spray") }
  make(first, changes[0])
  make(second, changes[1])

  boat = saved_draft(first).payees[0]
  expect boat.name == if changes.has(:rename) { "Sea Spray II" } else { "Sea Spray" }
  expect ["Ana", "Bo", "Cal", "Dee"].map(id => boat.connections.has(id))
    == [not changes.has(:drop_ana), changes.has(:add_bo), changes.has(:add_cal), true]
}

test "an officer who is removed in another tab isn't connected by a dialog that was open" {
  (first, second) = (open_officers(), open_tab("/"))
  first.click("Add payee")
  first.type("Name", "Sea Spray")
  for name in ["Ana", "Dee"] { tick(first, name) }
  remove_officer(second, "Dee")
  first.click("Save")
  expect payees_shown(second) == ["Sea Spray", "Connected to Ana"]
}

test "a payee who is removed in another tab is brought back by a dialog that was open" {
  var draft = five_officers()
  draft.payees = [sea_spray(["Ana", "Dee"])]
  (first, second) = (open_draft(draft, "Officers"), open_tab("/"))
  first.click("Change Sea Spray")
  remove_payee(second, "Sea Spray")
  expect first.texts(css("dialog :is(h2, footer button)")) == ["Add a payee", "Save", "Cancel"]
  first.click("Save")
  expect payees_shown(first) == ["Sea Spray", "Connected to Ana and Dee"]
}
