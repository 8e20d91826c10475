import test_tabs { BrowserTab, css, open_tab }
import ../helpers { button_in_card, fill, in_card }

with test_tabs

fn open_instructions() -> BrowserTab {
  tab = open_tab("/")
  tab.click("Instructions")
  tab
}

fn headings(tab: BrowserTab) -> List<Text> { tab.texts(css(".instruction h2")) }

test "each heading gives the whole amounts that the limits come to" {
  tab = open_instructions()
  expect headings(tab) == ["£1 to £499", "£501 to £5,000", "£5,001 to £20,000", "£20,001 or more"]
  tab.type(in_card(2, "Kind of lower limit"), "from")
  fill(tab, in_card(2, "Upper limit"), "£7 500")
  tab.type(in_card(4, "Kind of upper limit"), "below")
  expect headings(tab)
    == ["£1 to £499", "£500 to £7,500", "£5,001 to £20,000", "£20,001 to £99,999"]
  expect tab.value(in_card(2, "Upper limit")) == "7,500"
}

test "a limit that isn't a whole amount is turned down, and the old one shows again" {
  tab = open_instructions()
  fill(tab, in_card(1, "Upper limit"), "499.50")
  expect tab.has_text(css(".toast"), "“499.50” wasn't entered.")
  expect tab.value(in_card(1, "Upper limit")) == "500" and tab.is_disabled("Undo")
}

test "a limit that's typed and left is kept when another part of the form is opened" {
  tab = open_instructions()
  tab.type(in_card(1, "Upper limit"), "300")
  tab.click("Officers")
  tab.click("Instructions")
  expect headings(tab)[0] == "£1 to £299"
}

test "a new instruction fills the gap, and the next makes room at the top and says so" {
  tab = open_instructions()
  tab.click("Add instruction")
  expect headings(tab)[1] == "Exactly £500" and tab.is_focused(css("#instruction-2"))
  tab.click("Add instruction")
  expect headings(tab)[4..] == ["£20,001 to £100,000", "£100,001 or more"]
  expect tab.is_visible("To make room, instruction 5 now covers £20,001 to £100,000.")
  tab.click("Add instruction")
  tab.click("Add instruction")
  expect tab.is_disabled("Add instruction")
}

test "removing an instruction leaves the others as they were" {
  tab = open_instructions()
  tab.click("Remove instruction 2")
  expect headings(tab) == ["£1 to £499", "£5,001 to £20,000", "£20,001 or more"]
  expect tab.value(in_card(2, "Lower limit")) == "5,000"
}

test "a way goes with its last signature, but an instruction always keeps one" {
  tab = open_instructions()
  tab.click(in_card(1, "Remove signature 1 of way 1"))
  expect tab.count(css("#instruction-1 .seat")) == 1
  expect tab.count(in_card(1, "Remove signature 1 of way 1")) == 0
  for _ in 0..3 { tab.click(button_in_card(1, "Another way to sign")) }
  expect tab.is_disabled(button_in_card(1, "Another way to sign"))
}
