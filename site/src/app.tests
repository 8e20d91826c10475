import json
import test_tabs { css, open_tab }
import ./helpers {
  add_officer, add_payee, answer, blocker_titles, close_the_gap, fill, five_officers, in_card,
  officers_shown, on_mandate, open_draft, open_file, pick_signer, relate, saved_draft,
  warning_titles,
}
import ./rules/draft { Draft, Instruction }
import ./rules/sample { sample }

with test_tabs

test "the example in README.md runs as it's shown" {
  tab = open_tab("/")
  expect officers_shown(tab).size == 6
  expect blocker_titles(tab) == ["Nothing covers exactly £500"] and warning_titles(tab).size == 3
  tab.click("Instructions")
  close_the_gap(tab)
  expect tab.is_visible("Ready for the branch")

  tab.click("Try a payment")
  expect tab.value("Amount") == "2,500"
  pick_signer(tab, "Erlend Tait")
  expect answer(tab) == [
    "Refuse",
    "Erlend Tait is Treasurer and Committee member, but counts once. It also needs Morag Isbister, Magnus Tait, Priya Nair or Callum Reid.",
  ]

  pick_signer(tab, "Priya Nair")
  expect answer(tab)
    == ["Pay", "Signed by Erlend Tait as Treasurer and Priya Nair as Committee member."]

  bands = on_mandate(tab, ".band h3")
  expect bands.size == 4
    and bands[0] == "Band A £1 to £500"
    and bands[3] == "Band D £20,001 or more"
  expect on_mandate(tab, ".notes li").size == 3 and tab.is_enabled("Print")
}

test "a secretary goes from a blank form to a finished mandate" {
  tab = open_tab("/")
  tab.click("Start your own")
  expect blocker_titles(tab) == ["There are no instructions yet", "The cooperative has no name"]
  add_officer(tab, "Mere Vula", "Lakeba", "Treasurer, Committee member")
  add_officer(tab, "Josefa Ledua", "Lakeba", "Committee member,")
  add_officer(tab, "Sala Tui", "Oneata", "Committee member,")
  tab.click("Enter its name")
  expect tab.is_focused("Cooperative")
  fill(tab, "Cooperative", "Lau Reef Fishers")
  fill(tab, "Currency", "FJD")
  tab.click("Next: Instructions")
  tab.click("Add instruction")
  tab.click("Add instruction")
  tab.type(in_card(2, "Who gives signature 1 of way 1"), "the Treasurer")
  tab.type(in_card(2, "Who gives signature 2 of way 1"), "any Committee member")
  tab.reload()
  tab.click("Mandate")
  expect tab.texts(css(".band h3")) == ["Band A FJD 1 to FJD 1,000", "Band B FJD 1,001 or more"]
  expect tab.texts(css(".band .groups li")) == [
    "Mere Vula + Josefa Ledua", "Mere Vula + Sala Tui", "Josefa Ledua + Sala Tui",
    "Mere Vula + Josefa Ledua", "Mere Vula + Sala Tui",
  ]

  expect tab.texts(css(".summary .badge")) == ["Ready for the branch"]
}

test "every part of a blank form says what it lacks" {
  tab = open_tab("/")
  tab.click("Start your own")
  expect tab.has_text(css(".empty"), "There are no officers yet.")
  tab.click("Add an instruction for any amount")
  expect tab.texts(css(".blockers p"))[0] == "There are no officers yet."
  expect tab.texts(css(".ladder li")) == ["Nobody can sign Any amount"]
  tab.click("Try a payment")
  expect tab.is_visible("Add some officers first.")
  tab.click("Mandate")
  expect tab.is_visible("The mandate can't be finished yet")
}

test "work is only replaced after asking, and the keys can undo that" {
  tab = open_tab("/")
  add_officer(tab, "Ana Leask", "Norra", "Manager")
  tab.click("Start your own")
  tab.click("Cancel")
  expect officers_shown(tab).size == 7
  tab.click("New")
  tab.click("A blank form")
  tab.click("Replace")
  expect officers_shown(tab).is_empty()
  tab.press("ctrl+z")
  expect officers_shown(tab).size == 7
  tab.press("ctrl+shift+z")
  expect officers_shown(tab).is_empty()
}

test "a draft that's downloaded can be opened on another computer" {
  tab = open_tab("/")
  add_officer(tab, "Ana Leask", "Norra", "Manager")
  tab.click("Download")
  other = open_tab("/", browser: "the treasurer's")
  open_file(other, tab.downloads()[0].text())
  expect officers_shown(other) == officers_shown(tab) and officers_shown(other).has("Ana Leask")
}

test "names that run from right to left are downloaded just as they were typed" {
  (owner, island, office, boat) = ("محمد علي", "مصيرة", "أمين الصندوق", "نجمة البحر")
  tab = open_draft(five_officers(), "Officers")
  add_officer(tab, owner, island, "{office},")
  add_payee(tab, boat, ["Ana"])
  for name in [owner, boat] {
    tab.click("Change {name}")
    tab.click("Save")
  }

  tab.click("Download")
  draft = json.decode<Draft>(tab.downloads()[0].text())
  added = draft.committee.officers[5]
  expect added.name == owner and added.island == island and added.offices == [office]
  expect draft.payees[0].name == boat
}

test "a file brings the whole draft, and undo and redo each restore all of one" {
  tab = open_tab("/")
  relate(tab, "Priya Nair", "Callum Reid")
  fill(tab, "Bank", "Harbour Savings")
  close_the_gap(tab)
  tab.click("Bar relatives in instruction 2")
  entered = saved_draft(tab)
  tab.click("Download")

  other = open_tab("/", browser: "the treasurer's")
  open_file(other, tab.downloads()[0].text())
  expect saved_draft(other) == entered
  other.click("Undo")
  expect saved_draft(other) == sample()
  other.click("Redo")
  expect saved_draft(other) == entered
}

test "a file or the example replaces even one changed limit only after asking" {
  var entered = sample()
  entered.instructions[0].limits.high = 600
  tab = open_draft(entered, "Instructions")
  open_file(tab, json.encode(Draft.blank()))
  tab.click("Cancel")
  tab.click("New")
  tab.click("The example")
  expect saved_draft(tab) == entered
  tab.click("Replace")
  expect saved_draft(tab) == sample()
}

test "the keys for undo are left to a text field that has the focus" {
  tab = open_tab("/")
  close_the_gap(tab)
  tab.press_in("Bank", "ctrl+z")
  expect tab.is_visible("Ready for the branch")
  tab.press_in("Download", "ctrl+z")
  expect not tab.is_visible("Ready for the branch")
}

test "a file that breaks the form's rules changes nothing" {
  good = json.encode(sample())
  more =
    List.filled_by(5, at => json.encode(Instruction { ..sample().instructions[0], id: "{at}" }))
  for bad in [
    "Minutes of the annual meeting",
    good.replace(`"name":"Priya Nair"`, `"name":"Erlend Tait"`),
    good.replace(`"other":"Inga Isbister"`, `"other":"Nobody"`),
    good.replace(`["Secretary"]`, `["Secretary","Secretary"]`),
    good.replace(`[{"office":"Treasurer"}]`, "[]"),
    good.replace(`"id":"gear"`, `"id":"boats"`),
    good.replace(`"instructions":[`, `"instructions":[` + more.join(",") + ","),
  ] {
    tab = open_tab("/")
    open_file(tab, bad)
    expect tab.has_text(css(".toast"), "That file isn't a draft from this form")
      and tab.is_disabled("Undo")
  }
}

test "a saved draft that can't be read isn't passed off as the example" {
  tab = open_tab("/")
  tab.store(:local, "mandate", "\{")
  tab.reload()
  expect tab.has_text(css(".alert"), "can't be read")
}

test "a saved draft that can't be read can be downloaded before a change replaces it" {
  saved = each(`{ broken`, "", " \u{feff}£\r\n")
  tab = open_tab("/")
  tab.store(:local, "mandate", saved)
  tab.reload()
  expect officers_shown(tab).has("Morag Isbister")
  expect tab.has_text(css(".alert"), "Any change will replace what was saved.")
  tab.click("Download what was saved")
  expect tab.downloads().map(file => file.text()) == [saved]

  close_the_gap(tab)
  expect tab.count(css(".alert")) == 0 and saved_draft(tab).instructions[0].limits.end == :up_to
}

// Each part of the form has buttons that change the draft, so each has to offer it.
test "whatever can't be read is handed back exactly, in every part of the form" (
  kept: u16,
  ending: Text,
  step: Step,
) {
  set_time_limit(120s)
  good = json.encode(sample())
  damaged = good.first_bytes(kept % good.size) + ending
  if json.try_decode<Draft>(damaged) is not none { return }

  tab = open_tab("/")
  tab.store(:local, "mandate", damaged)
  tab.click(step.label)
  tab.click("Download what was saved")
  expect tab.downloads().map(file => file.text()) == [damaged]
  expect tab.stored(:local, "mandate") == damaged
}

test "no run of clicks and typing breaks the page" {
  set_time_limit(120s)
  simulate(only: [], () => open_tab("/").run_random_steps(60))
}

test "every part of the form fits a phone, with all four tabs in sight" {
  tab = open_tab("/")
  tab.resize(360, 740)
  close_the_gap(tab)
  for step in ["Officers", "Instructions", "Try a payment", "Mandate"] {
    tab.click(step)
    expect not tab.overflows_horizontally(css("html"))
    expect not tab.overflows_horizontally(css("[role=tablist]"))
  }
}
