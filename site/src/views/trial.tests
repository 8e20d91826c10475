import test_tabs { BrowserTab, css, open_tab }
import ../helpers { chair, open_draft, open_instructions, secretary, treasurer, two_bands }

with test_tabs

fn try_payment(tab: BrowserTab, amount: Str, signers: [Str]) -> List<Text> {
  tab.click("Try a payment")
  if tab.is_visible("Clear signatures") { tab.click("Clear signatures") }
  tab.type("Amount", amount)
  for name in signers { tab.click(css(".signer[aria-label=\"{name}\"]")) }
  answer(tab)
}

fn answer(tab: BrowserTab) -> List<Text> { tab.texts(css(".answer :is(.stamp, p)")) }

test "the treasurer counts once, and needs a committee member beside him" {
  tab = open_tab("/")
  expect try_payment(tab, "2500", ["Erlend Tait"]) == [
    "Refuse",
    "Erlend Tait is Treasurer and Committee member, but counts once. It also needs Morag Isbister, Magnus Tait, Priya Nair or Callum Reid.",
  ]

  expect try_payment(tab, "2500", ["Erlend Tait", "Priya Nair"])
    == ["Pay", "Signed by Erlend Tait as Treasurer and Priya Nair as Committee member."]
  expect tab.texts(css(".answer small")) == [
    "Instruction 2 asks for the Treasurer plus any Committee member; or the Chair plus the Secretary.",
  ]
}

test "the answer changes at each limit, as the amount is typed" {
  tab = open_tab("/")
  _ = try_payment(tab, "1", ["Morag Isbister", "Inga Isbister"])
  for (amount, heading) in [
    ("499", "Pay"),
    ("500", "The branch can't tell"),
    ("5,000", "Pay"),
    ("5001", "Refuse"),
  ] {
    tab.type("Amount", amount)
    expect answer(tab)[0] == heading
    expect tab.is_visible(css(".stamp.paid")) == (heading == "Pay")
  }
}

test "an amount that isn't one gets no verdict" {
  tab = open_tab("/")
  for amount in ["", "0", "12.50", "-3"] {
    expect try_payment(tab, amount, ["Erlend Tait"])
      == ["Enter a whole amount of 1 or more, in up to 12 figures."]
  }
}

test "the answer names who is missing, and who wasn't needed" {
  tab = open_tab("/")
  expect try_payment(tab, "100", []) == ["Refuse", "Nobody has signed."]
  expect try_payment(tab, "30000", ["Priya Nair"])[1]
    == "It needs at least two more: Morag Isbister and Erlend Tait."
  expect try_payment(tab, "100", ["Inga Isbister", "Callum Reid"])[1]
    == "Signed by Inga Isbister as Secretary. It doesn't need Callum Reid."
}

test "relatives who are barred are told so" {
  tab = open_instructions()
  tab.click("Bar relatives in instruction 2")
  expect try_payment(tab, "900", ["Morag Isbister", "Inga Isbister"])
    == ["Refuse", "Relatives may not sign together. It also needs Erlend Tait."]
}

test "a signature stays with its officer when another is removed" {
  tab = open_tab("/")
  _ = try_payment(tab, "100", ["Morag Isbister", "Inga Isbister"])
  tab.click("Officers")
  tab.click("Change Morag Isbister")
  tab.click("Remove officer")
  tab.click("Try a payment")
  expect tab.texts(css(".cheque li")) == ["Inga Isbister"]
  tab.click(css(".signer[aria-pressed=true]"))
  expect answer(tab) == ["Refuse", "Nobody has signed."]
}

test "adding a top band doesn't let any two officers pay" {
  var draft = two_bands([treasurer], 500, [chair, treasurer, secretary])
  draft.instructions[1].rule.bars_relatives = true
  tab = open_draft(draft, "Instructions")
  tab.click("Add instruction")
  expect try_payment(tab, "2,000", ["Cal", "Dee"])[0] == "Refuse"
  expect try_payment(tab, "2,000", ["Ana", "Bo", "Cal"])[0] == "Pay"
}
