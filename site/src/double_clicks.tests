// Removing a row brings the next one's button under the pointer. Here the rows are all alike, so
// that it lands exactly there.
import test_tabs { BrowserTab, css, wait }
import ./helpers { open_draft, saved_draft }
import ./rules/committee { Committee, Officer, Tie }
import ./rules/draft { Draft, Instruction }
import ./rules/sample { sample }
import ./rules/signing { Rule, Seat, Way }

with test_tabs

fn alike_rows() -> Draft {
  officers = List.filled_by(8, at => Officer {
    id: "{at}",
    name: "Officer {at}",
    island: "Norra",
    offices: [],
  })

  ties = [(0, 1), (2, 3), (4, 5), (4, 6), (4, 7)].map(((one, other)) => Tie {
    one: "{one}",
    kinship: :cousin,
    other: "{other}",
  })

  ways = [1, 1, 1, 3].map(size => Way { seats: List.filled(size, Seat.anyone) })
  instructions = List.filled_by(2, at => Instruction {
    ..sample().instructions[at],
    rule: Rule { ways, bars_relatives: false },
  })

  Draft { ..sample(), committee: Committee { officers, ties }, instructions }
}

// The draft after the steps, which are then undone.
fn outcome(tab: BrowserTab, steps: fn()) -> Draft {
  steps()
  wait(1s)
  after = saved_draft(tab)
  while tab.is_enabled("Undo") { tab.click("Undo") }
  wait(1s)
  after
}

// A selector for each button under `within` that removes something.
fn remove_buttons(tab: BrowserTab, within: Str) -> List<Text> {
  var found = List<Text>()
  if tab.count(css("{within} [aria-label^=Remove]")) == 0 { return found }
  for nth in 1..=tab.count(css("{within} > *")) {
    child = "{within} > :nth-child({nth})"
    if tab.count(css("{child}[aria-label^=Remove]")) == 1 { found.push(child) }
    found.append(remove_buttons(tab, child))
  }

  found
}

test "a double click on any button that removes something does what one click does" {
  set_time_limit(120s)
  (step, button_count) = each(("Officers", 5), ("Instructions", 14))
  tab = open_draft(alike_rows(), step)
  buttons = remove_buttons(tab, ".pages")
  expect buttons.size == button_count
  for button in buttons {
    once = outcome(tab, () => tab.click(css(button)))
    twice = outcome(tab, () => tab.double_click(css(button)))
    expect once != alike_rows() and twice == once
  }
}
