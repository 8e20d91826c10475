// Officers are kept from signing payments to themselves and their own. These are the cases that the
// cooperative gave, each followed through the whole form.
import test_tabs { BrowserTab, css, open_tab, wait }
import ./helpers {
  add_payee, answer, blocker_titles, button_in_card, chair, close_the_gap, expect_mandate_reads,
  five_officers, in_card, is_paid, on_mandate, open_draft, open_file, relate, remove_officer,
  sample_mandate, saved_draft, sea_spray, secretary, signed_by, treasurer, try_payment, two_bands,
  warning_titles, warnings_as_notes, warnings_in_full, with_aside,
}
import ./rules/amounts { Limits }
import ./rules/committee { Name, Tie }
import ./rules/draft { Instruction }
import ./rules/payees { Payee }
import ./rules/signing { Seat, Way }

with test_tabs

const families = "the connected officers and their families"

// The groups that the mandate lists under the first band's payee who is at this position.
fn stand_ins(tab: BrowserTab, nth: Int) -> List<Text> {
  on_mandate(tab, ".exception:nth-child({nth} of .exception) li")
}

fn chair_and_treasurer(stand_in: List<Seat>) -> BrowserTab {
  open_draft(with_aside([[chair, treasurer]], stand_in: stand_in), "Officers")
}

test "an officer can't sign his own payment, and nor can his brother once families stand aside" {
  var draft = with_aside([[:anyone, :anyone]])
  draft.committee.ties = [Tie { one: "Bo", kinship: :sibling, other: "Cal" }]
  tab = open_draft(draft, "Officers")
  expect try_payment(tab, "100", ["Ana", "Bo"], to: "Bo")
    == ["Refuse", "Bo stands aside, so that signature doesn't count. It also needs Cal or Dee."]
  expect is_paid(tab, "Bo", ["Ana", "Bo", "Dee"]) and is_paid(tab, "Bo", ["Ana", "Cal"])
  expect is_paid(tab, "Anyone else", ["Ana", "Bo"])

  tab.click("Instructions")
  tab.type("Who stands aside", families)
  expect try_payment(tab, "100", ["Ana", "Cal"], to: "Bo")
    == ["Refuse", "Cal stands aside, so that signature doesn't count. It also needs Dee."]
  expect is_paid(tab, "Anyone else", ["Ana", "Bo"])
  expect on_mandate(tab, ".exception") == [
    "On a payment to Ana, Ana's signature doesn't count.",
    "On a payment to Bo or Cal, the signatures of Bo and Cal don't count.",
    "On a payment to Dee, Dee's signature doesn't count.",
  ]
}

test "a stand-in finishes a mandate under which the Chair and the Treasurer couldn't be paid" {
  tab = open_draft(with_aside([[chair, treasurer]]), "Mandate")
  expect tab.count(css(".document")) == 0
  expect blocker_titles(tab) == ["Nobody can pay any amount to Ana or Bo"]
  tab.click("Instructions")
  tab.click("Add a stand-in")
  expect stand_ins(tab, 1) == ["Bo + Cal", "Bo + Dee", "Cal + Dee"]
  expect stand_ins(tab, 2) == ["Ana + Cal", "Ana + Dee", "Cal + Dee"]
  expect on_mandate(tab, ".signatories td:nth-child(4)") == ["A", "A", "A", "A"]
  expect on_mandate(tab, ".examples td")
    .chunks(5)
    .any(row => row[1..4] == ["Ana", "Ana + Bo", "Refuse"])
  expect warning_titles(tab) == ["Paying any amount depends on a boat"]
  expect not is_paid(tab, "Dee", ["Ana", "Cal"]) and not is_paid(tab, "Anyone else", ["Cal", "Dee"])
}

test "cousins who stand in are one family, and barring them leaves a payee waiting for a boat" {
  tab = chair_and_treasurer([:anyone, :anyone])
  relate(tab, "Cal", "Dee")
  expect warning_titles(tab)
    == ["Paying any amount depends on a boat", "One family can pay any amount to Ana or Bo"]
  tab.click("Bar relatives in instruction 1")
  expect warning_titles(tab)
    == ["Paying any amount depends on a boat", "Paying any amount to Ana depends on a boat"]
  expect stand_ins(tab, 1) == ["Bo + Cal", "Bo + Dee"]
}

test "a stand-in of one person is warned of, and a new top band keeps it" {
  tab = chair_and_treasurer([secretary])
  expect blocker_titles(tab).is_empty()
  expect warnings_in_full(tab)[2..] == [
    "One person can pay any amount to Ana or Bo",
    "Cal can sign alone, with no upper limit.",
    "Paying any amount to Ana or Bo takes fewer signatures",
    "The stand-in takes one signature, where the band takes two.",
  ]

  rule = saved_draft(tab).instructions[0].rule
  tab.click("Instructions")
  tab.click("Add instruction")
  expect saved_draft(tab).instructions.map(it => it.rule) == [rule, rule]
  for amount in ["1,000", "1,001"] { expect is_paid(tab, "Bo", ["Cal"], amount: amount) }
}

test "two officers who share a boat both stand aside from it, and aren't family" {
  var draft = with_aside([[:anyone, :anyone]], aside: :families)
  draft.instructions[0].rule.bars_relatives = true
  tab = open_draft(draft, "Officers")
  add_payee(tab, "Sea Spray", ["Ana", "Dee"])
  expect warning_titles(tab) == ["Paying any amount to Sea Spray depends on a boat"]
  expect is_paid(tab, "Sea Spray", ["Bo", "Cal"])
  for one in ["Bo", "Cal"] { expect not is_paid(tab, "Sea Spray", ["Ana", "Dee", one]) }
  expect is_paid(tab, "Bo", ["Ana", "Dee"]) and is_paid(tab, "Anyone else", ["Ana", "Dee"])
  expect is_paid(tab, "Ana", ["Dee", "Cal"])
}

test "standing aside from only the smaller payments makes the larger a shortcut" {
  var draft = two_bands([treasurer], 500, [chair, treasurer])
  draft.instructions[0].rule.ways.push(Way { seats: [secretary] })
  draft.instructions[0].rule.aside = :connected
  tab = open_draft(draft, "Officers")
  expect is_paid(tab, "Bo", ["Ana", "Bo"], amount: "501")
  expect not is_paid(tab, "Bo", ["Ana", "Bo"], amount: "500")
  expect warnings_in_full(tab) == [
    "Paying $501 or more depends on a boat",
    "The officers on Naviti can't sign by themselves. Every group needs Bo from Waya.",
    "Paying $1 to $500 to Cal depends on a boat",
    "The officers on Naviti can't sign by themselves. Every group needs Bo from Waya.",
    "Some people can pay more to Bo, but not less",
    "Ana + Bo can pay $501 or more, but would need more signatures for $1 to $500.",
  ]
}

test "barring relatives can take a payee's last group, and so bring in the stand-in" {
  var draft = five_officers()
  draft.committee.ties = [Tie { one: "Cal", kinship: :cousin, other: "Dee" }]
  ways: List<List<Seat>> = [[chair, treasurer], [secretary, :person("Dee")]]
  draft.instructions[0].rule = signed_by(ways, aside: :connected, stand_in: [:anyone, :anyone])
  tab = open_draft(draft, "Officers")
  expect try_payment(tab, "100", ["Bo", "Dee"], to: "Ana") == ["Refuse", "It also needs Cal."]
  tab.click("Bar relatives in instruction 1")
  expect answer(tab)
    == ["Pay", "The stand-in applies. Signed by Bo as an officer and Dee as an officer."]
  expect stand_ins(tab, 1) == ["Bo + Cal", "Bo + Dee", "Bo + Eli", "Cal + Eli", "Dee + Eli"]
  expect warning_titles(tab) == ["One way to sign for any amount can't be used"]
}

test "a band's own shortcut takes the place of its shortcut to some payees" {
  var draft = five_officers(aside: :connected)
  draft.payees = [sea_spray(["Ana"])]
  draft.instructions[0].limits = Limits { start: :from, low: 1, end: :up_to, high: 500 }
  draft.instructions.push(Instruction {
    id: "middling",
    limits: Limits { start: :from, low: 501, end: :up_to, high: 5000 },
    rule: signed_by([[chair, treasurer]]),
  })

  draft.instructions.push(Instruction {
    id: "large",
    limits: Limits { start: :above, low: 5000, end: :no_limit, high: 0 },
    rule: signed_by([[chair, treasurer, secretary]]),
  })

  tab = open_draft(draft, "Instructions")
  expect warning_titles(tab) == ["Some people can pay more to Ana, Bo or Sea Spray, but not less"]
  tab.click(button_in_card(2, "Another way to sign"))
  tab.type(in_card(2, "Who gives signature 1 of way 2"), "the Secretary")
  wait(1s)
  tab.click(in_card(2, "Remove signature 2 of way 2"))
  expect warnings_in_full(tab) == [
    "A larger payment needs fewer signatures",
    "Paying $501 to $5,000 takes one signature, but paying $1 to $500 takes two.",
  ]
}

test "removing an officer leaves their payee, and any stand-in that names them, to be mended" {
  is_named = each(false, true)
  stand_in: List<Seat> = if is_named { [secretary, :person("Dee")] } else { [:anyone, :anyone] }
  var draft = with_aside([[chair, treasurer]], stand_in: stand_in)
  draft.payees = [Payee { id: "shop", name: "Reef Store", connections: ["Dee"] }]
  tab = open_draft(draft, "Officers")
  remove_officer(tab, "Dee")
  to_mend: List<Text> = [
    "Reef Store is connected to no officer",
    "Instruction 1 names someone who is no longer an officer",
    "Nobody can pay any amount to Ana or Bo",
  ]

  expect blocker_titles(tab) == to_mend.first_items(if is_named { 3 } else { 1 })
  tab.click("Undo")
  expect saved_draft(tab) == draft and on_mandate(tab, "h2") == ["Yasawa Fishers"]
}

const older_example: Str = embed "views/golden/example_before_payees.json"

fn expect_magnus_is_paid_by_stand_in(tab: BrowserTab) {
  expect tab.is_visible("Ready for the branch")
  expect is_paid(
    tab,
    "Magnus Tait",
    ["Morag Isbister", "Priya Nair", "Callum Reid"],
    amount: "25,000",
  )
  expect not is_paid(tab, "Magnus Tait", ["Morag Isbister", "Erlend Tait"], amount: "25,000")
}

test "an older draft opens as it was, and keeps its stand-in through a reload and a download" {
  set_time_limit(120s)
  tab = open_tab("/")
  tab.click("Start your own")
  if each(true, false) {
    open_file(tab, older_example)
  } else {
    tab.store(:local, "mandate", older_example)
  }

  close_the_gap(tab)
  tab.click("Mandate")
  expect_mandate_reads(tab, sample_mandate)
  expect warnings_as_notes(tab) == on_mandate(tab, ".notes li")

  tab.click("Instructions")
  for number in 1..=4 { tab.type(in_card(number, "Who stands aside"), families) }
  expect blocker_titles(tab) == [
    "Nobody can pay £20,001 or more to Morag Isbister, Erlend Tait, Inga Isbister or Magnus Tait",
  ]
  tab.click(button_in_card(4, "Add a stand-in"))
  wait(1s)
  tab.click(in_card(4, "Add a signature to the stand-in"))
  expect_magnus_is_paid_by_stand_in(tab)
  tab.reload()
  expect_magnus_is_paid_by_stand_in(tab)

  tab.click("Download")
  other = open_tab("/", browser: "the treasurer's")
  open_file(other, tab.downloads()[0].text())
  expect_magnus_is_paid_by_stand_in(other)
}

test "a payee with a long name fits a phone, and a sheet of paper" {
  name = "Taumatawhakatangihangakoauau Deep Sea Fishing, Chandlery and Ice Company"
  var draft = with_aside([[chair], [treasurer]], aside: :families, stand_in: [:anyone, :anyone])
  draft.payees = [Payee { id: "firm", name: Name(name), connections: ["Ana", "Bo"] }]
  tab = open_draft(draft, "Officers")
  tab.resize(360, 740)
  for step in ["Officers", "Instructions", "Try a payment", "Mandate"] {
    tab.click(step)
    expect (step, tab.overflows_horizontally(css("html"))) == (step, false)
  }

  tab.resize(688, 1000)
  tab.set_printing(true)
  expect tab.texts(css(".examples td")).has(name) and not tab.overflows_horizontally(css("html"))
}
