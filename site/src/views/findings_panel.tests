import test_tabs { css, open_tab }
import ../helpers {
  blocker_titles, blockers_in_full, button_in_card, chair, fill, five_officers, in_card,
  instruction_headings, mended_sample, naviti, open_draft, open_instructions, relate,
  remove_officer, secretary, treasurer, two_bands, warnings_as_notes, warnings_in_full, with_aside,
}
import ../rules/amounts { Limits }
import ../rules/payees { Payee }
import ../rules/signing { Seat }

with test_tabs

test "the first screen says what's wrong with the sample" {
  tab = open_tab("/")
  expect tab.texts(css(".summary .badge")) == ["1 to mend", "3 to consider"]
  expect blockers_in_full(tab)[0] == "Nothing covers exactly £500"
  expect warnings_in_full(tab) == [
    "One family can pay £501 to £5,000",
    "Erlend Tait + Magnus Tait, or Morag Isbister + Inga Isbister, can sign with nobody from outside their family.",
    "A larger payment needs fewer signatures",
    "Paying £20,001 or more takes two signatures, but paying £5,001 to £20,000 takes three.",
    "Paying £20,001 or more depends on a boat",
    "The officers on Haldersay can't sign by themselves. Every group needs Erlend Tait from Norra.",
  ]
}

test "a finding leads to its instruction" {
  tab = open_tab("/")
  tab.click("See instruction 2")
  expect tab.is_focused(css("#instruction-2"))
}

test "the findings follow the limits" {
  tab = open_instructions()
  tab.type(in_card(1, "Kind of upper limit"), "up to")
  expect blockers_in_full(tab).is_empty() and tab.is_visible("Ready for the branch")
  fill(tab, in_card(3, "Lower limit"), "4000")
  expect blockers_in_full(tab) == [
    "Instructions overlap for £4,001 to £5,000",
    "The branch wouldn't know whether to follow instruction 2 or 3.",
  ]

  expect tab.texts(css(".summary .badge"))[0] == "1 to mend"
    and not tab.is_visible(css(".all-clear"))
  fill(tab, in_card(3, "Lower limit"), "20000")
  expect blocker_titles(tab)
    == ["Nothing covers £5,001 to £20,000", "Instruction 3 covers no amount"]
}

test "a chair who is also treasurer can't give both signatures" {
  tab = open_tab("/")
  remove_officer(tab, "Erlend Tait")
  expect blockers_in_full(tab)[2..]
    == ["Nobody can sign under instruction 4", "Nobody holds the office of Treasurer."]
  expect warnings_in_full(tab)[..2]
    == ["One way to sign for £1 to £499 can't be used", "Nobody holds the office of Treasurer."]
  tab.click("Change Morag Isbister")
  tab.paste("Offices", "Treasurer,")
  tab.click("Save")
  expect blockers_in_full(tab)[3]
    == "“The Chair plus the Treasurer” takes two different people, and nobody can sign twice."
}

test "barring relatives can leave nobody to sign, and the form says why" {
  tab = open_tab("/")
  relate(tab, "Inga Isbister", "Magnus Tait")
  tab.click("Instructions")
  tab.click(css("#instruction-4 [type=checkbox]"))
  expect blockers_in_full(tab)[3]
    == "Every group for “The Chair plus the Treasurer” has relatives in it, who may not sign together."
}

test "an instruction that names an officer who has left says so" {
  tab = open_instructions()
  tab.type(in_card(4, "Who gives signature 1 of way 1"), "Callum Reid")
  tab.click("Officers")
  remove_officer(tab, "Callum Reid")
  expect blockers_in_full(tab)[3] == "It names someone who is no longer an officer."
}

test "a shortcut is found even where the count of signatures is the same" {
  tab = open_instructions()
  tab.click(button_in_card(3, "Another way to sign"))
  expect warnings_in_full(tab).has("Some people can pay more, but not less")

  // Of the 15 pairs, 5 can sign under instruction 2.
  expect warnings_in_full(tab)[3]
    == "Morag Isbister + Magnus Tait, or Morag Isbister + Priya Nair, or 8 other groups, can pay £5,001 to £20,000, but would need more signatures for £501 to £5,000."
}

test "a crossing is found even where no one person is needed" {
  tab = open_tab("/")
  fill(tab, "Home island", "Selkie Holm")
  expect warnings_in_full(tab)[..2] == [
    "Paying £1 to £499 depends on a boat",
    "The officers on Selkie Holm can't sign by themselves. Every group needs someone from another island.",
  ]
}

test "the gap can be closed from either side, and Undo opens it again" {
  tab = open_instructions()
  tab.click("End instruction 1 at £500")
  expect instruction_headings(tab)[..2] == ["£1 to £500", "£501 to £5,000"]
  expect tab.is_visible("Ready for the branch")
  tab.click("Undo")
  tab.click("Start instruction 2 at £500")
  expect instruction_headings(tab)[..2] == ["£1 to £499", "£500 to £5,000"]
}

test "a gap can have an instruction of its own, which opens to be filled in" {
  tab = open_tab("/")
  tab.click("Add an instruction for exactly £500")
  expect tab.is_focused(css("#instruction-2"))
    and tab.texts(css("#instruction-2 h2")) == ["Exactly £500"]
}

test "an overlap can be given up by either instruction" {
  tab = open_instructions()
  fill(tab, in_card(1, "Upper limit"), "1000")
  expect tab.texts(css(".blockers button"))
    == ["End instruction 1 at £500", "Start instruction 2 at £1,000"]
  tab.click("Start instruction 2 at £1,000")
  expect blockers_in_full(tab).is_empty()
}

test "barring relatives trades the family's finding for a crossing" {
  tab = open_tab("/")
  tab.click("Bar relatives in instruction 2")
  expect warnings_in_full(tab)[0] == "Paying £501 to £5,000 depends on a boat"

  // The Chair and the Secretary are mother and daughter.
  expect warnings_in_full(tab)[2..4] == [
    "One way to sign for £501 to £5,000 can't be used",
    "Every group for “The Chair plus the Secretary” has relatives in it, who may not sign together.",
  ]
}

test "an instruction that nobody can sign gives a reason for each way, and leads to its card" {
  var draft = mended_sample()
  draft.instructions[2].rule.ways[0].seats[0] = :office("Auditor")
  draft.instructions[2].rule.ways[1].seats[1] = :office("Manager")
  tab = open_draft(draft, "Officers")
  expect blockers_in_full(tab) == [
    "Nobody can sign under instruction 3",
    "Nobody holds the office of Auditor. Nobody holds the office of Manager.",
  ]

  tab.click(css(".blockers button"))
  expect tab.is_focused(css("#instruction-3"))
}

test "the amounts above the highest limit are a gap, which taking the limit off closes" {
  tab = open_instructions()
  tab.click("End instruction 1 at £500")
  tab.type(in_card(4, "Kind of upper limit"), "up to")
  expect blockers_in_full(tab)[0] == "Nothing covers £100,001 or more"
  tab.click("Take the upper limit off instruction 4")
  expect blockers_in_full(tab).is_empty()
}

test "one person who can pay any amount is named, on a mandate that's still finished" {
  tab = open_draft(naviti([[chair, treasurer], [chair]]), "Mandate")
  expect warnings_in_full(tab)
    == ["One person can pay any amount", "Ana can sign alone, with no upper limit."]
  expect tab.texts(css(".document .notes li")) == [warnings_in_full(tab).join(". ")]
}

test "everyone who can pay alone in the top band is named" {
  tab = open_draft(two_bands([:anyone], 500, [:anyone]), "Officers")
  expect warnings_in_full(tab) == [
    "One person can pay $501 or more",
    "Ana, Bo, Cal or Dee can sign alone, with no upper limit.",
  ]
}

test "one person may pay up to a limit, however high, with no warning" {
  tab = open_draft(two_bands([chair], each(500, 999_999_999_999), [chair, secretary]), "Officers")
  expect tab.texts(css(".summary .badge")) == ["Ready for the branch"]
}

test "one finding names every payee who has no group, and says what the stand-in lacks" {
  (stand_in, remedy) = each(
    (none, "Add a stand-in, or another way to sign."),
    (some([treasurer, chair].list()), "So has every group for its stand-in."),
    (
      some([Seat.office("Auditor")].list()),
      "Its stand-in can't be used. Nobody holds the office of Auditor.",
    ),
  )

  tab = open_draft(with_aside([[chair, treasurer]], stand_in: stand_in), "Mandate")
  expect blockers_in_full(tab) == [
    "Nobody can pay any amount to Ana or Bo",
    "Every group under instruction 1 has someone in it who stands aside. {remedy}",
  ]

  expect tab.count(css(".document")) == 0
  tab.click(css(".blockers button"))
  expect tab.is_focused(css("#instruction-1"))
}

test "where nobody can sign at all, no payee is named" {
  tab = open_draft(with_aside([[:office("Auditor")]], stand_in: [secretary]), "Officers")
  expect blocker_titles(tab) == ["Nobody can sign under instruction 1"]
}

test "a stand-in that nobody needs is still held to the rules on vacancies and former officers" {
  tab = open_draft(with_aside([[:anyone, :anyone]], stand_in: [:office("Auditor")]), "Officers")
  expect blockers_in_full(tab).is_empty()
  expect warnings_in_full(tab)
    == ["The stand-in for any amount can't be used", "Nobody holds the office of Auditor."]

  other = open_draft(with_aside([[:anyone, :anyone]], stand_in: [:person("gone")]), "Officers")
  expect blocker_titles(other) == ["Instruction 1 names someone who is no longer an officer"]
  expect warnings_in_full(other).is_empty()
}

test "a warning about several payees gives each their own reason, and is printed" {
  tab = open_draft(with_aside([[chair, secretary]], stand_in: [:anyone]), "Mandate")
  expect warnings_in_full(tab) == [
    "One person can pay any amount to Ana or Cal",
    "To Ana: Bo, Cal or Dee can sign alone, with no upper limit. To Cal: Ana, Bo or Dee can sign alone, with no upper limit.",
    "Paying any amount to Ana or Cal takes fewer signatures",
    "The stand-in takes one signature, where the band takes two.",
  ]

  expect tab.texts(css(".document .notes li")) == warnings_as_notes(tab)
}

test "seven things to mend come in order, and a name leads to the payees or to the officers" {
  var draft = five_officers(names: ["Ana", "Bo", "Cal", "Dee", "Anyone else"])
  draft.details.cooperative = ""
  draft.payees = [
    Payee { id: "shop", name: "Reef Store", connections: [] },
    Payee { id: "namesake", name: "CAL", connections: ["Dee"] },
  ]

  draft.instructions = two_bands([:office("Auditor")], 500, [chair, treasurer]).instructions
  draft.instructions[1].limits = Limits { start: :from, low: 601, end: :no_limit, high: 0 }
  for edit instruction in draft.instructions { instruction.rule.aside = :connected }
  tab = open_draft(draft, "Officers")
  expect blocker_titles(tab) == [
    "Nothing covers $501 to $600",
    "Reef Store is connected to no officer",
    "Nobody can sign under instruction 1",
    "Nobody can pay $601 or more to Ana or Bo",
    "Two payees are called CAL",
    "An officer can't be called Anyone else",
    "The cooperative has no name",
  ]

  expect tab.texts(css(".blockers li:nth-child(5) button")) == ["See the payees"]
  expect tab.texts(css(".blockers li:nth-child(6) button")) == ["See the officers"]
}
