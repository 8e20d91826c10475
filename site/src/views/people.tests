import test_tabs { BrowserTab, css, open_tab }
import ../helpers {
  add_officer, fill, five_officers, officers_shown, open_draft, payees_shown, relate,
  remove_officer, saved_draft, sea_spray,
}
import ../rules/committee { Tie }
import ../rules/sample { sample }

with test_tabs

test "each officer is shown on their own island" {
  tab = open_tab("/")
  expect tab.texts(css(".island h3")) == ["Haldersay Home", "Norra", "Selkie Holm"]
  expect tab.texts(css(`[aria-label="Norra"] strong`)) == ["Erlend Tait", "Magnus Tait"]
  expect tab.texts(css(`[aria-label="Norra"] .family`)) == ["Family B", "Family B"]
  expect tab.count(css(`[aria-label="Selkie Holm"] .family`)) == 0
}

test "a new officer appears on their island, and is still there after a reload" {
  tab = open_tab("/")
  add_officer(tab, "Ana Leask", "norra", "manager, Harbour master")
  tab.reload()
  expect tab.texts(css(`[aria-label="Norra"] strong`))
    == ["Erlend Tait", "Magnus Tait", "Ana Leask"]
  expect tab.texts(css(`[aria-label="Change Ana Leask"] small`)) == ["Manager", "Harbour master"]
}

test "a half-filled entry is refused, and is forgotten when it's canceled" {
  tab = open_tab("/")
  tab.click("Add officer")
  tab.click("Save")
  expect tab.is_visible("Enter the officer's name.")
  tab.type("Name", "Ana")
  tab.click("Save")
  expect tab.is_visible("Enter the island that they live on.")
  tab.click("Cancel")
  tab.click("Add officer")
  expect tab.value("Name") == ""
}

test "an island leaves the chart when its last officer moves" {
  tab = open_tab("/")
  tab.click("Change Callum Reid")
  tab.type("Lives on", "Norra")
  tab.click("Save")
  expect tab.texts(css(".island h3")) == ["Haldersay Home", "Norra"]
}

test "removing an officer can be undone and redone" {
  tab = open_tab("/")
  remove_officer(tab, "Erlend Tait")
  expect tab.texts(css(`[aria-label="Norra"] :is(strong, .family)`)) == ["Magnus Tait"]
  tab.click("Undo")
  expect tab.count(css(`[aria-label="Norra"] .family`)) == 2
  tab.click("Redo")
  expect tab.count(css(".island strong")) == 5
}

test "two tabs share one draft, and Undo in one can't erase the other's work" {
  (first, second) = (open_tab("/"), open_tab("/"))
  add_officer(first, "Ana Leask", "Norra", "Manager")
  first.click("Add officer")
  first.type("Name", "Bo Leask")
  first.type("Lives on", "Norra")
  add_officer(second, "Bo Leask", "Haldersay", "Manager")
  first.click("Save")
  expect first.has_text(css("dialog .alert"), "Bo Leask is already an officer.")
  first.click("Cancel")
  expect first.is_disabled("Undo") and first.count(css(".island strong")) == 8
}

test "a marriage joins two families, and removing it parts them" {
  tab = open_tab("/")
  relate(tab, "Inga Isbister", "Magnus Tait")
  expect tab.texts(css(".island .family")) == ["Family A", "Family A", "Family A", "Family A"]
  expect tab.texts(css(".ties li span")) == [
    "Morag Isbister is Inga Isbister's parent",
    "Erlend Tait is Magnus Tait's brother or sister",
    "Inga Isbister is Magnus Tait's spouse or partner",
  ]

  tab.click("Remove the relationship of Inga Isbister and Magnus Tait")
  expect tab.texts(css(".island .family")) == ["Family A", "Family A", "Family B", "Family B"]
}

test "a relationship needs two different people who are still officers" {
  tab = open_tab("/")
  relate(tab, "Priya Nair", "Priya Nair")
  expect tab.is_visible("Choose two different officers.")
  tab.type("Second relative", "Callum Reid")
  remove_officer(tab, "Callum Reid")
  tab.click("Add relationship")
  expect tab.is_visible("Choose the two officers.") and tab.count(css(".ties li")) == 2
}

test "the home island comes first on the chart, even if no officer lives there" {
  tab = open_tab("/")
  fill(tab, "Home island", " norra")
  expect tab.texts(css(".island h3")) == ["Norra Home", "Haldersay", "Selkie Holm"]
  fill(tab, "Home island", "Mainland")
  expect tab.texts(css(`[aria-label="Mainland"] p`)) == ["No officer lives here."]
}

test "a renamed officer keeps their offices and relatives, and gains an office that's only typed" {
  tab = open_tab("/")
  tab.click("Change Erlend Tait")
  tab.type("Name", "Erlend Leask")
  tab.type("Offices", "Harbour master")
  tab.click("Save")
  expect tab.texts(css(`[aria-label="Change Erlend Leask"] small`))
    == ["Treasurer", "Committee member", "Harbour master"]
  expect tab.is_visible("Erlend Leask is Magnus Tait's brother or sister")
}

test "a relationship is of the kind that was chosen" {
  tab = open_tab("/")
  tab.type("Relationship", "child")
  relate(tab, "Priya Nair", "Callum Reid")
  expect tab.texts(css(".ties li span")).last() == "Priya Nair is Callum Reid's child"
}

test "removing one of an officer's relationships leaves the others" {
  tab = open_tab("/")
  relate(tab, "Morag Isbister", "Priya Nair")
  relate(tab, "Callum Reid", "Priya Nair")
  tab.click("Remove the relationship of Morag Isbister and Priya Nair")
  expect tab.texts(css(".ties li span")) == [
    "Morag Isbister is Inga Isbister's parent",
    "Erlend Tait is Magnus Tait's brother or sister",
    "Callum Reid is Priya Nair's spouse or partner",
  ]
}

test "an officer who is opened and saved is just as they were" {
  var draft = sample()
  draft.committee.officers[1].offices.extend(["Manager", "Harbour master"])
  tab = open_draft(draft, "Officers")
  tab.click("Change Erlend Tait")
  tab.click("Save")
  expect saved_draft(tab) == draft
}

test "three relatives are still one family when the officer who linked them is removed" {
  tab = open_tab("/")
  relate(tab, "Priya Nair", "Morag Isbister")
  relate(tab, "Callum Reid", "Morag Isbister")
  remove_officer(tab, "Morag Isbister")
  expect tab.texts(css(".ties li span")) == [
    "Erlend Tait is Magnus Tait's brother or sister",
    "Inga Isbister is Priya Nair's relative",
    "Priya Nair is Callum Reid's relative",
  ]
}

test "an office that was taken away in another tab isn't given back by a dialog that was open" {
  (first, second) = (open_tab("/"), open_tab("/"))
  first.click("Change Erlend Tait")
  second.click("Change Erlend Tait")
  second.click("Remove: Treasurer")
  second.click("Save")
  first.type("Lives on", "Haldersay")
  first.click("Save")
  expect first.texts(css(`[aria-label="Haldersay"] [aria-label="Change Erlend Tait"] small`))
    == ["Committee member"]
}

type Change = rename | move | add_manager | add_auditor | drop_treasurer | drop_member

fn make(tab: BrowserTab, change: Change) {
  match change {
    :rename => tab.type("Name", "Erlend Leask")
    :move => tab.type("Lives on", "Fair Isle")
    :add_manager => tab.paste("Offices", "Manager,")
    :add_auditor => tab.paste("Offices", "Auditor,")
    :drop_treasurer => tab.click("Remove: Treasurer")
    :drop_member => tab.click("Remove: Committee member")
  }

  tab.click("Save")
}

test "two tabs that change an officer at once both get their way" {
  (one, other) = (Change.all[each(0..Change.all.size)], Change.all[each(0..Change.all.size)])
  (first, second) = (open_tab("/"), open_tab("/"))
  for tab in [first, second] { tab.click("Change Erlend Tait") }
  make(first, one)
  make(second, other)

  changes = [one, other]
  erlend = saved_draft(first).committee.officers[1]
  expect erlend.name == if changes.has(:rename) { "Erlend Leask" } else { "Erlend Tait" }
  expect erlend.island == if changes.has(:move) { "Fair Isle" } else { "Norra" }
  expect erlend.offices.has("Manager") == changes.has(:add_manager)
  expect erlend.offices.has("Auditor") == changes.has(:add_auditor)
  expect erlend.offices.has("Treasurer") != changes.has(:drop_treasurer)
  expect erlend.offices.has("Committee member") != changes.has(:drop_member)
}

test "an officer who is removed in another tab is added anew by a dialog that was open" {
  var draft = five_officers()
  draft.committee.ties = [Tie { one: "Ana", kinship: :cousin, other: "Bo" }]
  draft.payees = [sea_spray(["Ana", "Dee"])]
  (first, second) = (open_draft(draft, "Officers"), open_tab("/"))
  first.click("Change Ana")
  remove_officer(second, "Ana")
  expect first.texts(css("dialog :is(h2, footer button)")) == ["Add an officer", "Save", "Cancel"]
  first.click("Save")
  expect officers_shown(first) == ["Bo", "Cal", "Dee", "Eli", "Ana"]
  expect first.is_visible("No officers are related.")
  expect payees_shown(first) == ["Sea Spray", "Connected to Dee"]
}
