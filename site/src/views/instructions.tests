import test_tabs { BrowserTab, css }
import ../helpers {
  button_in_card, chair, fill, in_card, instruction_headings, open_draft, open_instructions,
  saved_draft, secretary, treasurer, two_bands, warning_titles, with_aside,
}

with test_tabs

test "each heading gives the whole amounts that the limits come to" {
  tab = open_instructions()
  expect instruction_headings(tab)
    == ["£1 to £499", "£501 to £5,000", "£5,001 to £20,000", "£20,001 or more"]
  tab.type(in_card(2, "Kind of lower limit"), "from")
  fill(tab, in_card(2, "Upper limit"), "£7 500")
  tab.type(in_card(4, "Kind of upper limit"), "below")
  expect instruction_headings(tab)
    == ["£1 to £499", "£500 to £7,500", "£5,001 to £20,000", "£20,001 to £99,999"]
  expect tab.value(in_card(2, "Upper limit")) == "7,500"
}

test "a limit that isn't a whole amount is turned down, and the old one shows again" {
  tab = open_instructions()
  fill(tab, in_card(1, "Upper limit"), "499.50")
  expect tab.has_text(css(".toast"), "“499.50” wasn't entered.")
  expect tab.value(in_card(1, "Upper limit")) == "500" and tab.is_disabled("Undo")
}

test "a new instruction fills the gap, and the next makes room at the top and says so" {
  tab = open_instructions()
  tab.click("Add instruction")
  expect instruction_headings(tab)[1] == "Exactly £500" and tab.is_focused(css("#instruction-2"))
  tab.click("Add instruction")
  expect instruction_headings(tab)[4..] == ["£20,001 to £100,000", "£100,001 or more"]
  expect tab.is_visible("To make room, instruction 5 now covers £20,001 to £100,000.")
  tab.click("Add instruction")
  tab.click("Add instruction")
  expect tab.is_disabled("Add instruction")
}

test "removing an instruction leaves the others as they were" {
  tab = open_instructions()
  tab.click("Remove instruction 2")
  expect instruction_headings(tab) == ["£1 to £499", "£5,001 to £20,000", "£20,001 or more"]
  expect tab.value(in_card(2, "Lower limit")) == "5,000"
}

test "a way goes with its last signature, but an instruction always keeps one" {
  tab = open_instructions()
  tab.click(in_card(1, "Remove signature 1 of way 1"))
  expect tab.count(css("#instruction-1 .seat")) == 1
  expect tab.count(in_card(1, "Remove signature 1 of way 1")) == 0
  for _ in 0..3 { tab.click(button_in_card(1, "Another way to sign")) }
  expect tab.is_disabled(button_in_card(1, "Another way to sign"))
}

fn groups(tab: BrowserTab, number: Int) -> List<Text> {
  tab.texts(css("#instruction-{number} .groups li"))
}

fn reliance(tab: BrowserTab, number: Int) -> List<Text> {
  tab.texts(css("#instruction-{number} .reliance li"))
}

test "an instruction lists its smallest groups, and marks those of one family" {
  tab = open_instructions()
  expect groups(tab, 1) == ["Erlend Tait", "Inga Isbister"]
  expect groups(tab, 2) == [
    "Erlend Tait + Morag Isbister",
    "Erlend Tait + Magnus Tait one family",
    "Erlend Tait + Priya Nair",
    "Erlend Tait + Callum Reid",
    "Morag Isbister + Inga Isbister one family",
  ]

  expect tab.texts(css(".result h3")).map(text => text.replace(" can sign", ""))
    == ["2 smallest groups", "5 smallest groups", "10 smallest groups", "1 smallest group"]
}

test "barring relatives drops their groups, and shows whom the rest rely on" {
  tab = open_instructions()
  expect reliance(tab, 2) == ["With no boats running, it can be signed on Haldersay or Norra."]
  tab.click(css("#instruction-2 [type=checkbox]"))
  expect groups(tab, 2)
    == ["Erlend Tait + Morag Isbister", "Erlend Tait + Priya Nair", "Erlend Tait + Callum Reid"]
  expect reliance(tab, 2) == ["No island can sign by itself.", "Every group needs Erlend Tait."]
}

test "the groups follow each change to the signatures" {
  tab = open_instructions()
  tab.type(in_card(4, "Who gives signature 1 of way 1"), "Callum Reid")
  expect groups(tab, 4) == ["Callum Reid + Erlend Tait"]
  tab.click(in_card(4, "Add a signature to way 1"))
  tab.click(in_card(4, "Remove signature 2 of way 1"))
  expect groups(tab, 4).size == 5 and reliance(tab, 4)[1] == "Every group needs Callum Reid."
  tab.type(in_card(4, "Who gives signature 2 of way 1"), "the Manager (vacant)")
  expect tab.is_visible("No group of these officers can sign.")
}

test "a long list of groups shows twelve until the rest are asked for" {
  tab = open_instructions()
  tab.click(button_in_card(4, "Another way to sign"))
  expect groups(tab, 4).size == 12
  tab.click("Show all 15")
  expect groups(tab, 4).size == 15
}

test "the chart has a slip for each signature, and shows gaps, overlaps and shortcuts" {
  tab = open_instructions()
  expect tab.texts(css(".ladder li")) == [
    "One signature £1 to £499",
    "Not covered Exactly £500",
    "Two signatures £501 to £5,000",
    "Three signatures £5,001 to £20,000",
    "Two signatures: a shortcut £20,001 or more",
  ]

  expect [1, 2, 3, 4, 5].map(at => tab.count(css(".ladder li:nth-child({at}) .signed")))
    == [1, 0, 2, 3, 2]
  expect tab.count(css(".saved")) == 1 and tab.count(css(".ladder li:last-child .saved")) == 1
  fill(tab, in_card(1, "Upper limit"), "600")
  expect tab.texts(css(".ladder li"))[1] == "Overlap £501 to £599"
}

test "the controls show the rule as it stands, after Undo too" {
  tab = open_instructions()
  (seat, bar) =
    (in_card(4, "Who gives signature 1 of way 1"), css("#instruction-4 [type=checkbox]"))
  at_first = tab.value(seat)
  expect at_first != tab.value(in_card(4, "Who gives signature 2 of way 1"))
  tab.type(seat, "any officer")
  tab.click(bar)
  expect tab.value(seat) != at_first and tab.is_checked(bar)
  tab.click("Undo")
  tab.click("Undo")
  expect tab.value(seat) == at_first and not tab.is_checked(bar)
}

test "a column of the chart leads to its own instruction" {
  tab = open_instructions()
  tab.click(css(".ladder li:nth-child(4) button"))
  expect tab.is_focused(css("#instruction-3"))
}

test "every island that can sign by itself is named" {
  tab = open_instructions()
  tab.type(in_card(1, "Who gives signature 1 of way 1"), "any officer")
  expect reliance(tab, 1)
    == ["With no boats running, it can be signed on Haldersay, Norra or Selkie Holm."]
}

test "with no room above the top band, no instruction is added, and the form says why" {
  draft = two_bands([chair, secretary], 999_999_999_999, [chair, secretary])
  tab = open_draft(draft, "Instructions")
  tab.click("Add instruction")
  expect saved_draft(tab) == draft and tab.is_disabled("Undo")
  expect tab.is_visible("Ready for the branch")
  expect tab.is_visible(
    "There's no room for another instruction. Instruction 2 already starts above $999,999,999,999, which is the highest that a limit can be."
  )
}

test "a new top band keeps the rule that it takes over from" {
  var draft = two_bands([treasurer], 500, [chair, treasurer, secretary])
  draft.instructions[1].rule.bars_relatives = true
  tab = open_draft(draft, "Instructions")
  tab.click("Add instruction")
  expect instruction_headings(tab) == ["$1 to $500", "$501 to $1,000", "$1,001 or more"]
  expect tab.is_checked(css("#instruction-3 [type=checkbox]"))
  expect groups(tab, 3) == ["Ana + Bo + Cal"]
  expect warning_titles(tab) == instruction_headings(tab).map(it => "Paying {it} depends on a boat")
}

test "the card says whose signatures don't count, who has no group, and who uses the stand-in" {
  tab = open_draft(with_aside([[chair, :anyone]]), "Instructions")
  expect tab.texts(css(".result > h3"))
    == ["3 smallest groups can sign, except as set out for the payees below"]
  expect tab.texts(css(".payees :is(p, li)")) == [
    "On a payment to Ana, Ana's signature doesn't count. No group can sign.",
    "On a payment to Bo, Bo's signature doesn't count.",
    "On a payment to Cal, Cal's signature doesn't count.",
    "On a payment to Dee, Dee's signature doesn't count.",
  ]

  tab.click("Add a stand-in")
  tab.type("Who gives signature 1 of the stand-in", "the Treasurer")
  expect tab.texts(css(".payees :is(p, li)"))[..3] == [
    "On a payment to Ana, Ana's signature doesn't count. The stand-in applies, and any one of these 2 groups can sign instead:",
    "Bo + Cal",
    "Bo + Dee",
  ]

  tab.click("Another way to sign")
  expect tab.is_visible("No payee needs the stand-in.") and tab.count(css(".payees li")) == 0
}

test "an instruction for a gap starts with nobody standing aside" {
  var draft = with_aside([[chair]], stand_in: [secretary])
  draft.instructions[0].limits.low = 500
  tab = open_draft(draft, "Instructions")
  tab.click(each("Add instruction", "Add an instruction for $1 to $499"))
  added = saved_draft(tab).instructions[0].rule
  expect added.aside == :nobody and added.stand_in is none
}
