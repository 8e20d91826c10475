// An officer's family may stop standing aside when the officer is removed, and the form says so.
import test_tabs { BrowserTab, css, wait }
import ./helpers {
  add_payee, five_officers, is_paid, open_draft, remove_officer, sea_spray, tick, try_payment,
}
import ./rules/committee { Tie }
import ./rules/payees { Payee }
import ./rules/signing { Aside }

with test_tabs

fn open_partners(aside: Aside = :families, shared_with: Text = "Dee") -> BrowserTab {
  var draft = five_officers(aside: aside)
  draft.committee.ties = [Tie { one: "Ana", kinship: :partner, other: "Bo" }]
  draft.payees = [sea_spray(["Ana", shared_with])]
  open_draft(draft, "Officers")
}

fn messages(tab: BrowserTab) -> List<Text> {
  tab.texts(css(".toast")).filter(it => it.contains("aside")).map(it => it.replace(" ×", ""))
}

test "removing Ana says that Bo no longer stands aside, until that's dismissed" {
  tab = open_partners()
  remove_officer(tab, "Ana")
  wait(1m)
  expect messages(tab) == [
    "Bo no longer stands aside for Ana or Sea Spray. Connecting Bo to Ana and Sea Spray keeps them standing aside. For that, add Ana as a payee.",
  ]

  tab.click("Dismiss")
  wait(1s)
  expect messages(tab).is_empty() and is_paid(tab, "Sea Spray", ["Bo", "Cal"])
  tab.click("Undo")
  expect not is_paid(tab, "Sea Spray", ["Bo", "Cal"]) and tab.is_disabled("Undo")
}

test "doing as the message says keeps Bo standing aside" {
  tab = open_partners()
  remove_officer(tab, "Ana")
  add_payee(tab, "Ana", ["Bo"])
  tab.click("Change Sea Spray")
  tick(tab, "Bo")
  tab.click("Save")
  expect not is_paid(tab, "Ana", ["Bo", "Cal"]) and not is_paid(tab, "Sea Spray", ["Bo", "Cal"])
}

test "a boat that Bo is connected to himself is left out of the message" {
  tab = open_partners(shared_with: "Bo")
  remove_officer(tab, "Ana")
  expect messages(tab) == [
    "Bo no longer stands aside for Ana. Connecting Bo to Ana keeps them standing aside. For that, add Ana as a payee.",
  ]
}

test "there's no such message if everyone who is left stands aside as before" {
  (aside, removed) = each((Aside.families, "Cal"), (Aside.connected, "Ana"), (Aside.nobody, "Ana"))
  tab = open_partners(aside: aside)
  remove_officer(tab, removed)
  expect tab.count(css(".toast")) == 1 and messages(tab).is_empty()
}
