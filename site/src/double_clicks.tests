// A double click does what one click does.
import test_tabs { BrowserTab, css, wait }
import ./helpers {
  blocker_titles, each_match, fill, in_card, open_draft, open_instructions, saved_draft,
}
import ./rules/committee { Committee, Officer, Tie }
import ./rules/draft { Draft, Instruction }
import ./rules/sample { sample }
import ./rules/signing { Rule, Seat, Way }

with test_tabs

// Removing a row brings the next one's button under the pointer. Here the rows are all alike, so
// that it lands exactly there.
fn alike_rows() -> Draft {
  officers = List.filled_by(8, at => Officer {
    id: "{at}",
    name: "Officer {at}",
    island: "Norra",
    offices: [],
  })

  ties = [(0, 1), (2, 3), (4, 5), (4, 6), (4, 7)].map(((one, other)) => Tie {
    one: "{one}",
    kinship: :cousin,
    other: "{other}",
  })

  ways = [1, 1, 1, 3].map(size => Way { seats: List.filled(size, Seat.anyone) })
  instructions = List.filled_by(2, at => Instruction {
    ..sample().instructions[at],
    rule: Rule { ways, bars_relatives: false, aside: :connected, stand_in: ways[at * 3] },
  })

  Draft { ..sample(), committee: Committee { officers, ties }, instructions }
}

// The draft after the steps, which are then undone.
fn outcome(tab: BrowserTab, steps: fn()) -> Draft {
  steps()
  wait(1s)
  after = saved_draft(tab)
  while tab.is_enabled("Undo") { tab.click("Undo") }
  wait(1s)
  after
}

test "a double click on any button that removes something does what one click does" {
  set_time_limit(120s)
  (step, button_count) = each(("Officers", 5), ("Instructions", 18))
  tab = open_draft(alike_rows(), step)
  buttons = each_match(tab, ".pages", "[aria-label^=Remove]")
  expect buttons.size == button_count
  for button in buttons {
    once = outcome(tab, () => tab.click(button))
    twice = outcome(tab, () => tab.double_click(button))
    expect once != alike_rows() and twice == once
  }
}

test "a double click removes one relationship" {
  var draft = sample()
  draft.committee.ties[1] = Tie { one: "Morag Isbister", kinship: :parent, other: "Erlend Tait" }
  tab = open_draft(draft, "Officers")
  tab.double_click("Remove the relationship of Morag Isbister and Inga Isbister")
  expect tab.texts(css(".ties li span")) == ["Morag Isbister is Erlend Tait's parent"]
}

test "a double click removes one signature" {
  tab = open_instructions()
  tab.double_click(in_card(3, "Remove signature 2 of way 1"))
  expect saved_draft(tab).instructions[2].rule.ways[0].seats
    == [:office("Treasurer"), :office("Committee member")]
}

test "a double click makes one repair" {
  tab = open_instructions()
  fill(tab, in_card(2, "Upper limit"), "4000")
  tab.double_click("End instruction 1 at £500")
  expect blocker_titles(tab) == ["Nothing covers £4,001 to £5,000"]
}
