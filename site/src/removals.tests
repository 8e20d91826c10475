import test_tabs { BrowserTab, css, wait }
import ./helpers {
  add_payee, five_officers, is_paid, naviti, open_draft, remove_officer, saved_draft, sea_spray,
  secretary, tick, treasurer,
}
import ./rules/committee { Tie }
import ./rules/signing { Aside }

with test_tabs

fn open_partners(aside: Aside = :families, shared_with: Text = "Dee") -> BrowserTab {
  var draft = five_officers(aside: aside)
  draft.committee.ties = [Tie { one: "Ana", kinship: :partner, other: "Bo" }]
  draft.payees = [sea_spray(["Ana", shared_with])]
  open_draft(draft, "Officers")
}

// In the order that they were shown, though the newest is drawn first.
fn messages(tab: BrowserTab) -> List<Text> {
  tab.texts(css(".toast")).reversed().map(it => it.replace(" ×", ""))
}

fn messages_on_aside(tab: BrowserTab) -> List<Text> {
  messages(tab).filter(it => it.contains("aside"))
}

test "removing Ana says that Bo no longer stands aside, until that's dismissed" {
  tab = open_partners()
  remove_officer(tab, "Ana")
  wait(1m)
  expect messages_on_aside(tab) == [
    "Bo no longer stands aside for Ana or Sea Spray. Connecting Bo to Ana and Sea Spray keeps them standing aside. For that, add Ana as a payee.",
  ]

  tab.click("Dismiss")
  wait(1s)
  expect messages_on_aside(tab).is_empty() and is_paid(tab, "Sea Spray", ["Bo", "Cal"])
  tab.click("Undo")
  expect not is_paid(tab, "Sea Spray", ["Bo", "Cal"]) and tab.is_disabled("Undo")
}

test "doing as the message says keeps Bo standing aside" {
  tab = open_partners()
  remove_officer(tab, "Ana")
  add_payee(tab, "Ana", ["Bo"])
  tab.click("Change Sea Spray")
  tick(tab, "Bo")
  tab.click("Save")
  expect not is_paid(tab, "Ana", ["Bo", "Cal"]) and not is_paid(tab, "Sea Spray", ["Bo", "Cal"])
}

test "a boat that Bo is connected to himself is left out of the message" {
  tab = open_partners(shared_with: "Bo")
  remove_officer(tab, "Ana")
  expect messages_on_aside(tab) == [
    "Bo no longer stands aside for Ana. Connecting Bo to Ana keeps them standing aside. For that, add Ana as a payee.",
  ]
}

test "there's no such message if everyone who is left stands aside as before" {
  (aside, removed) = each((Aside.families, "Cal"), (Aside.connected, "Ana"), (Aside.nobody, "Ana"))
  tab = open_partners(aside: aside)
  remove_officer(tab, removed)
  expect tab.count(css(".toast")) == 1 and messages_on_aside(tab).is_empty()
}

test "a blank home island is filled in when a removal would move it, in the same step of Undo" {
  var draft = naviti([[treasurer, secretary]])
  draft.details.home_island = ""
  tab = open_draft(draft, "Officers")
  remove_officer(tab, "Ana")
  expect tab.value("Home island") == "Naviti"
  expect tab.is_visible("The home island has been filled in as Naviti, so that it doesn't move.")
  expect tab.texts(css(".warnings p"))
    == ["The officers on Naviti can't sign by themselves. Every group needs Bo from Waya."]
  tab.click("Undo")
  expect saved_draft(tab) == draft and tab.value("Home island") == "" and tab.is_disabled("Undo")
}

test "a blank home island stays blank if a removal leaves it where it was, or leaves nobody" {
  var draft = naviti([[treasurer, secretary]])
  draft.details.home_island = ""
  draft.committee.officers[2].island = "NAVITI"
  tab = open_draft(draft, "Officers")
  for name in ["Bo", "Ana", "Dee", "Cal"] {
    remove_officer(tab, name)
    expect tab.value("Home island") == "" and not tab.has_text(css("body"), "filled in as")
  }
}

test "a removal can bring three messages, of which only the one on standing aside lasts" {
  var draft = five_officers(aside: :families)
  draft.details.home_island = ""
  draft.committee.officers[0].island = "Waya"
  draft.committee.ties = ["Bo", "Cal"].map(one => Tie { one, kinship: :cousin, other: "Ana" })
  draft.payees = [sea_spray(["Ana", "Dee"])]
  tab = open_draft(draft, "Officers")
  remove_officer(tab, "Ana")
  said: List<Text> = [
    "Removed Ana. Undo will bring them back.",
    "The home island has been filled in as Waya, so that it doesn't move.",
    "Bo and Cal no longer stand aside for Ana or Sea Spray. Connecting Bo and Cal to Ana and Sea Spray keeps them standing aside. For that, add Ana as a payee.",
  ]

  expect messages(tab) == said
  wait(1m)
  expect messages(tab) == said[2..]
}
