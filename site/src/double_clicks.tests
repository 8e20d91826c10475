// Removing a row brings the next one's button under the pointer. Here the rows are all alike, so
// that it lands exactly there.
import test_tabs { BrowserTab, wait }
import ./helpers { each_match, open_draft, saved_draft }
import ./rules/committee { Committee, Officer, Tie }
import ./rules/draft { Draft, Instruction }
import ./rules/sample { sample }
import ./rules/signing { Rule, Seat, Way }

with test_tabs

fn alike_rows() -> Draft {
  officers = List.filled_by(8, at => Officer {
    id: "{at}",
    name: "Officer {at}",
    island: "Norra",
    offices: [],
  })

  ties = [(0, 1), (2, 3), (4, 5), (4, 6), (4, 7)].map(((one, other)) => Tie {
    one: "{one}",
    kinship: :cousin,
    other: "{other}",
  })

  ways = [1, 1, 1, 3].map(size => Way { seats: List.filled(size, Seat.anyone) })
  instructions = List.filled_by(2, at => Instruction {
    ..sample().instructions[at],
    rule: Rule { ways, bars_relatives: false, aside: :connected, stand_in: ways[at * 3] },
  })

  Draft { ..sample(), committee: Committee { officers, ties }, instructions }
}

// The draft after the steps, which are then undone.
fn outcome(tab: BrowserTab, steps: fn()) -> Draft {
  steps()
  wait(1s)
  after = saved_draft(tab)
  while tab.is_enabled("Undo") { tab.click("Undo") }
  wait(1s)
  after
}

test "a double click on any button that removes something does what one click does" {
  set_time_limit(120s)
  (step, button_count) = each(("Officers", 5), ("Instructions", 18))
  tab = open_draft(alike_rows(), step)
  buttons = each_match(tab, ".pages", "[aria-label^=Remove]")
  expect buttons.size == button_count
  for button in buttons {
    once = outcome(tab, () => tab.click(button))
    twice = outcome(tab, () => tab.double_click(button))
    expect once != alike_rows() and twice == once
  }
}
