import test_tabs { css, open_tab, wait }
import ../helpers {
  blocker_titles, chair, fill, in_band, in_card, naviti, open_draft, open_instructions,
  open_mandate, remove_officer, secretary, treasurer, warning_titles,
}
import ../rules/committee { Committee, Officer }
import ../rules/sample { sample }
import ../rules/signing { Way }

with test_tabs

test "there's nothing to print until the gap is closed, or once it's open again" {
  tab = open_tab("/")
  tab.click("Mandate")
  expect tab.is_visible("The mandate can't be finished yet") and tab.count(css(".document")) == 0
  tab.click("Start instruction 2 at £500")
  expect tab.is_visible("Print") and tab.count(css(".document")) == 1
  tab.click("Undo")
  expect not tab.is_visible("Print") and tab.count(css(".document")) == 0
}

test "the mandate gives each band's amounts, rule and groups" {
  tab = open_mandate()
  expect tab.texts(css(".document header :is(h2, dd)"))
    == ["Three Sounds Fishing Cooperative", "Northern Isles Bank", "4410 2287"]
  expect tab.texts(css(".band h3")) == [
    "Band A £1 to £500",
    "Band B £501 to £5,000",
    "Band C £5,001 to £20,000",
    "Band D £20,001 or more",
  ]

  expect tab.texts(in_band("C", ".rule")) == [
    "Signed by the Treasurer plus any two Committee members; or the Chair plus the Secretary plus any Committee member.",
  ]

  expect tab.texts(in_band("A", ".groups li")) == ["Erlend Tait", "Inga Isbister"]
  expect tab.count(in_band("C", ".groups li")) == 10
  expect tab.texts(in_band("D", ".groups li")) == ["Morag Isbister + Erlend Tait"]
  expect tab.texts(css(".notes strong")).size == 3
}

test "each officer's row says which bands they sign in" {
  tab = open_mandate()
  expect tab.texts(css(".signatories tbody td:nth-child(4)"))
    == ["B, C, D", "A, B, C, D", "A, B, C", "B, C", "B, C", "B, C"]
  expect tab.texts(css(".signatories tbody tr:nth-child(2) td"))[..3]
    == ["Erlend Tait", "Treasurer, Committee member", "Norra"]
}

test "the worked examples are those worked out by hand" {
  tab = open_mandate()
  expect tab.texts(in_band("D", "tbody td:not(:last-child)")).chunks(3).map(row => row.join(" | "))
    == [
      "£20,001 | Morag Isbister + Erlend Tait | Pay",
      "£50,000 | Morag Isbister + Erlend Tait | Pay",
      "£20,001 | Erlend Tait + Magnus Tait + Priya Nair | Refuse",
      "£50,000 | Erlend Tait + Inga Isbister | Refuse",
    ]

  expect tab.texts(in_band("D", "tbody td:last-child"))[2] == "It also needs Morag Isbister."
}

test "the bands are lettered by amount, and say when relatives are barred" {
  tab = open_instructions()
  tab.click("Bar relatives in instruction 2")
  tab.click("Remove instruction 4")
  fill(tab, in_card(1, "Lower limit"), "20001")
  tab.type(in_card(1, "Kind of upper limit"), "with no limit")
  tab.click("Start instruction 2 at £1")
  tab.click("Mandate")
  expect tab.texts(css(".band h3"))
    == ["Band A £1 to £5,000", "Band B £5,001 to £20,000", "Band C £20,001 or more"]
  expect tab.texts(css(".rule")).map(text => text.ends_with("No two of them may be of one family."))
    == [true, false, false]
}

test "the largest committee gets every one of its groups printed, or said in a line" {
  var draft = sample()
  officers = List.filled_by(10, at => Officer {
    id: "{at}",
    name: "Officer {at}",
    island: "Norra",
    offices: ["Trustee"],
  })

  draft.committee = Committee { officers }
  draft.instructions.truncate(1)
  draft.instructions[0].limits.end = :no_limit
  draft.instructions[0].rule.ways = [
    Way { seats: [:office("Trustee"), :anyone, :anyone, :anyone, :anyone] },
  ]

  tab = open_draft(draft, "Officers")
  expect tab.is_disabled("Add officer")
  tab.click("Mandate")
  expect Set.of(tab.texts(in_band("A", ".groups li"))).size == 252
  expect tab.count(css(".signatories tbody tr")) == 10

  tab.click("Instructions")
  tab.type("Who gives signature 1 of way 1", "any officer")
  tab.click("Mandate")
  expect tab.texts(in_band("A", ".groups li")) == [
    "Any five of Officer 0, Officer 1, Officer 2, Officer 3, Officer 4, Officer 5, Officer 6, Officer 7, Officer 8 and Officer 9",
  ]
}

test "the mandate is headed by the details that were entered, and needs a name" {
  tab = open_mandate()
  tab.click("Officers")
  fill(tab, "Account number", "77")
  fill(tab, "Bank", "Harbour Savings")
  tab.click("Mandate")
  expect tab.texts(css(".document dd")) == ["Harbour Savings", "77"]
  tab.click("Officers")
  fill(tab, "Cooperative", "  ")
  tab.click("Mandate")
  expect tab.is_visible("The mandate can't be finished yet")
}

test "a way that names an officer who has gone stops the mandate until it's removed" {
  tab = open_draft(naviti([[chair, treasurer], [:person("Dee"), secretary]]), "Officers")
  remove_officer(tab, "Dee")
  tab.click("Mandate")
  expect tab.count(css(".document")) == 0
  expect blocker_titles(tab) == ["Instruction 1 names someone who is no longer an officer"]
  expect warning_titles(tab) == ["Paying any amount depends on a boat"]

  tab.click(css(".blockers button"))
  expect tab.is_focused(css("#instruction-1"))
  for _ in 0..2 {
    tab.click(in_card(1, "Remove signature 1 of way 2"))
    wait(1s)
  }

  tab.click("Mandate")
  expect tab.texts(in_band("A", ".groups li")) == ["Ana + Bo"]
}
