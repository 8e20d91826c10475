// An island or an office is one thing, however it's spelled.
import json
import test_tabs { BrowserTab, css, open_tab }
import ./helpers { add_officer, chair, fill, naviti, officer, open_draft, open_file, saved_draft }
import ./rules/committee { Name }
import ./rules/draft { Draft }

with test_tabs

fn vavau() -> Draft {
  var draft = naviti([[chair, :office("Fishers’ delegate")]])
  draft.details.home_island = "Vava’u"
  draft.committee.officers = [
    officer("Ana", "Chair", "Vava'u"),
    officer("Bo", "Fishers' delegate", "Vava’u"),
    officer("Cal", "Fishers’ delegate", "vava'u"),
  ]

  draft
}

test "a saved draft or a file with several spellings has one island and one office" {
  is_saved = each(true, false)
  tab = if is_saved { open_draft(vavau(), "Officers") } else { open_tab("/") }
  if not is_saved { open_file(tab, json.encode(vavau())) }
  for _ in 0..2 {
    expect tab.texts(css(".island h3")) == ["Vava'u Home"] and tab.value("Home island") == "Vava'u"
    tab.click("Mandate")
    expect tab.texts(css(".summary .badge")) == ["Ready for the branch"]
    expect tab.texts(css(".band .groups li")) == ["Ana + Bo", "Ana + Cal"]
    expect tab.texts(css(".rule")) == ["Signed by the Chair plus any Fishers' delegate."]
    expect tab.texts(css(".signatories td:nth-child(3)")) == ["Vava'u", "Vava'u", "Vava'u"]
    expect not tab.has_text(css(".document"), "’")

    tab.click("Officers")
    tab.click("Change Cal")
    tab.click("Save")
    expect tab.is_disabled("Undo") == is_saved
  }
}

test "a usual office isn't offered as vacant while someone has it in another spelling" {
  var draft = naviti([[chair]])
  draft.committee.officers[0].offices = ["CHAIR"]
  tab = open_draft(draft, "Instructions")
  expect tab.texts(css(".seat option")).filter(it => it.lower_ascii().contains("the chair"))
    == ["the CHAIR"]
}

fn selkie_holm(island: Name = "Selkie holm", office: Text = "Ice plant manager") -> Draft {
  var draft = naviti([[chair, :office(office)]])
  draft.details.home_island = island
  draft.committee.officers = [
    officer("Ana", "Chair", island),
    officer("Bo", office, island),
    officer("Cal", office, island),
  ]
  draft
}

test "retyping an officer's island or office corrects it everywhere, as one step of Undo" {
  tab = open_draft(selkie_holm(), "Officers")
  tab.click("Change Cal")
  tab.type("Lives on", "Selkie Holm")
  tab.click("Save")
  expect saved_draft(tab) == selkie_holm(island: "Selkie Holm")
  expect tab.value("Home island") == "Selkie Holm"
  tab.click("Undo")
  expect saved_draft(tab) == selkie_holm() and tab.is_disabled("Undo")
  tab.click("Redo")

  // The old spelling may be taken off first or left there, and the new one entered or only typed.
  tab.click("Change Cal")
  if each(true, false) { tab.click("Remove: Ice plant manager") }
  tab.type("Offices", "Ice Plant Manager")
  if each(true, false) { tab.press("enter") }
  tab.click("Save")
  expect saved_draft(tab) == selkie_holm(island: "Selkie Holm", office: "Ice Plant Manager")

  add_officer(tab, "Dee", "selkie HOLM", "Secretary")
  tab.click("Mandate")
  expect tab.texts(css(".rule")) == ["Signed by the Chair plus any Ice Plant Manager."]
  expect tab.texts(css(".band .groups li")) == ["Ana + Bo", "Ana + Cal"]
  expect tab.texts(css(".signatories td:nth-child(3)")) == List.filled(4, Text("Selkie Holm"))
}
