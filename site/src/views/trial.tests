import test_tabs { css, open_tab }
import ../helpers {
  add_payee, answer, chair, open_draft, open_instructions, remove_officer, remove_payee, secretary,
  treasurer, try_payment, two_bands, with_aside,
}
import ../rules/committee { Tie }

with test_tabs

test "the treasurer counts once, and needs a committee member beside him" {
  tab = open_tab("/")
  expect try_payment(tab, "2500", ["Erlend Tait"]) == [
    "Refuse",
    "Erlend Tait is Treasurer and Committee member, but counts once. It also needs Morag Isbister, Magnus Tait, Priya Nair or Callum Reid.",
  ]

  expect try_payment(tab, "2500", ["Erlend Tait", "Priya Nair"])
    == ["Pay", "Signed by Erlend Tait as Treasurer and Priya Nair as Committee member."]
  expect tab.texts(css(".answer small")) == [
    "Instruction 2 asks for the Treasurer plus any Committee member; or the Chair plus the Secretary.",
  ]
}

test "the answer changes at each limit, as the amount is typed" {
  tab = open_tab("/")
  _ = try_payment(tab, "1", ["Morag Isbister", "Inga Isbister"])
  for (amount, heading) in [
    ("499", "Pay"),
    ("500", "The branch can't tell"),
    ("5,000", "Pay"),
    ("5001", "Refuse"),
  ] {
    tab.type("Amount", amount)
    expect answer(tab)[0] == heading
    expect tab.is_visible(css(".stamp.paid")) == (heading == "Pay")
  }
}

test "an amount that isn't one gets no verdict" {
  tab = open_tab("/")
  for amount in ["", "0", "12.50", "-3"] {
    expect try_payment(tab, amount, ["Erlend Tait"])
      == ["Enter a whole amount of 1 or more, in up to 12 figures."]
  }
}

test "the answer names who is missing, and who wasn't needed" {
  tab = open_tab("/")
  expect try_payment(tab, "100", []) == ["Refuse", "Nobody has signed."]
  expect try_payment(tab, "30000", ["Priya Nair"])[1]
    == "It needs at least two more: Morag Isbister and Erlend Tait."
  expect try_payment(tab, "100", ["Inga Isbister", "Callum Reid"])[1]
    == "Signed by Inga Isbister as Secretary. It doesn't need Callum Reid."
}

test "relatives who are barred are told so" {
  tab = open_instructions()
  tab.click("Bar relatives in instruction 2")
  expect try_payment(tab, "900", ["Morag Isbister", "Inga Isbister"])
    == ["Refuse", "Relatives may not sign together. It also needs Erlend Tait."]
}

test "a signature stays with its officer when another is removed" {
  tab = open_tab("/")
  _ = try_payment(tab, "100", ["Morag Isbister", "Inga Isbister"])
  tab.click("Officers")
  remove_officer(tab, "Morag Isbister")
  tab.click("Try a payment")
  expect tab.texts(css(".cheque li")) == ["Inga Isbister"]
  tab.click(css(".signer[aria-pressed=true]"))
  expect answer(tab) == ["Refuse", "Nobody has signed."]
}

test "adding a top band doesn't let any two officers pay" {
  var draft = two_bands([treasurer], 500, [chair, treasurer, secretary])
  draft.instructions[1].rule.bars_relatives = true
  tab = open_draft(draft, "Instructions")
  tab.click("Add instruction")
  expect try_payment(tab, "2,000", ["Cal", "Dee"])[0] == "Refuse"
  expect try_payment(tab, "2,000", ["Ana", "Bo", "Cal"])[0] == "Pay"
}

test "the answer names those who stand aside, and asks only for signatures that would count" {
  var draft = with_aside([[:anyone, :anyone]], aside: :families)
  draft.committee.ties = [Tie { one: "Bo", kinship: :sibling, other: "Cal" }]
  tab = open_draft(draft, "Try a payment")
  expect tab.texts(css(".cheque option")) == ["Anyone else", "Ana", "Bo", "Cal", "Dee"]
  expect try_payment(tab, "100", ["Bo", "Cal"])[0] == "Pay"
  expect try_payment(tab, "100", ["Bo", "Cal"], to: "Bo") == [
    "Refuse",
    "Bo and Cal stand aside, so those signatures don't count. It needs at least two more: Ana and Dee.",
  ]

  expect try_payment(tab, "100", ["Ana", "Bo", "Cal", "Dee"], to: "Ana") == [
    "Pay",
    "Ana stands aside, so that signature doesn't count. Signed by Bo as an officer and Cal as an officer. It doesn't need Dee.",
  ]
}

test "the answer says when the stand-in applies, and explains a refusal by the stand-in" {
  var draft = with_aside([[chair, treasurer]], stand_in: [:anyone, :anyone])
  draft.committee.ties = [Tie { one: "Cal", kinship: :cousin, other: "Dee" }]
  draft.instructions[0].rule.bars_relatives = true
  tab = open_draft(draft, "Try a payment")
  expect try_payment(tab, "100", ["Cal", "Dee"], to: "Ana")
    == ["Refuse", "The stand-in applies. Relatives may not sign together. It also needs Bo."]
  expect tab.texts(css(".answer small"))
    == ["Instruction 1 asks for the Chair plus the Treasurer. Its stand-in is any two officers."]
  expect try_payment(tab, "100", ["Ana", "Cal"], to: "Dee") == ["Refuse", "It also needs Bo."]
  expect tab.texts(css(".answer small")) == ["Instruction 1 asks for the Chair plus the Treasurer."]
}

test "nobody is sent for more signatures when a payee has no group" {
  tab = open_draft(with_aside([[chair, treasurer]]), "Try a payment")
  expect try_payment(tab, "100", ["Bo"], to: "Ana")
    == ["Refuse", "No group of officers can pay this amount to Ana."]
}

test "the payee stays chosen when another is removed, and is forgotten when they are" {
  tab = open_draft(with_aside([[:anyone, :anyone]]), "Try a payment")
  anyone = tab.value("Pay to")
  tab.click("Officers")
  add_payee(tab, "Sea Spray", ["Dee"])
  is_officer = each(true, false)
  _ = try_payment(tab, "100", ["Cal", "Dee"], to: if is_officer { "Dee" } else { "Sea Spray" })
  tab.click("Officers")
  remove_officer(tab, "Ana")
  tab.click("Try a payment")
  expect answer(tab)[1] == "Dee stands aside, so that signature doesn't count. It also needs Bo."

  tab.click("Officers")
  if is_officer { remove_officer(tab, "Dee") } else { remove_payee(tab, "Sea Spray") }
  tab.click("Try a payment")
  expect tab.value("Pay to") == anyone
  tab.click("Undo")
  expect tab.value("Pay to") == anyone and answer(tab)[0] == "Pay"
}
