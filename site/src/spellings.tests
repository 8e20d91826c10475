// An island or an office is one thing, however it's spelled.
import json
import test_tabs { css, open_tab }
import ./helpers { chair, naviti, officer, open_draft, open_file }
import ./rules/draft { Draft }

with test_tabs

fn vavau() -> Draft {
  var draft = naviti([[chair, :office("Fishers’ delegate")]])
  draft.details.home_island = "Vava’u"
  draft.committee.officers = [
    officer("Ana", "Chair", "Vava'u"),
    officer("Bo", "Fishers' delegate", "Vava’u"),
    officer("Cal", "Fishers’ delegate", "vava'u"),
  ]

  draft
}

test "a saved draft or a file with several spellings has one island and one office" {
  is_saved = each(true, false)
  tab = if is_saved { open_draft(vavau(), "Officers") } else { open_tab("/") }
  if not is_saved { open_file(tab, json.encode(vavau())) }
  for _ in 0..2 {
    expect tab.texts(css(".island h3")) == ["Vava'u Home"] and tab.value("Home island") == "Vava'u"
    tab.click("Mandate")
    expect tab.texts(css(".summary .badge")) == ["Ready for the branch"]
    expect tab.texts(css(".band .groups li")) == ["Ana + Bo", "Ana + Cal"]
    expect tab.texts(css(".rule")) == ["Signed by the Chair plus any Fishers' delegate."]
    expect tab.texts(css(".signatories td:nth-child(3)")) == ["Vava'u", "Vava'u", "Vava'u"]
    expect not tab.has_text(css(".document"), "’")

    tab.click("Officers")
    tab.click("Change Cal")
    tab.click("Save")
    expect tab.is_disabled("Undo") == is_saved
  }
}

test "a usual office isn't offered as vacant while someone has it in another spelling" {
  var draft = naviti([[chair]])
  draft.committee.officers[0].offices = ["CHAIR"]
  tab = open_draft(draft, "Instructions")
  expect tab.texts(css(".seat option")).filter(it => it.lower_ascii().contains("the chair"))
    == ["the CHAIR"]
}
