import test_tabs { css, wait }
import ../helpers { button_in_card, in_card, open_draft, open_instructions, saved_draft }
import ../rules/sample { sample }

with test_tabs

type Place = Int where 0 <= it <= 4
type Pick = Int where 0 <= it <= 3

type Edit =
  | choose(way: Place, seat: Place, pick: Pick)
  | add_seat(way: Place)
  | remove_seat(way: Place, seat: Place)
  | add_way
  | toggle_bar

type Edits = List<Edit> where it.size <= 10

const picks: List<(Text, Seat)> = [
  ("any officer", :anyone),
  ("the Chair", :office("Chair")),
  ("any Committee member", :office("Committee member")),
  ("Priya Nair", :person("Priya Nair")),
]

// Makes the edits to the second instruction, on the page and in plain lists, and compares them.
fn expect_edits_agree(edits: [Edit]) {
  tab = open_instructions()
  var ways = sample().instructions[1].rule.ways.map(way => copy way.seats), is_barred = false
  for step in edits {
    match step {
      :choose(way, seat, pick) => {
        (row, at) = (way % ways.size, seat % ways[way % ways.size].size)
        tab.type(in_card(2, "Who gives signature {at + 1} of way {row + 1}"), picks[pick].0)
        ways[row][at] = picks[pick].1
      }
      :add_seat(way) => {
        row = way % ways.size
        button = in_card(2, "Add a signature to way {row + 1}")
        expect tab.is_visible(button) == (ways[row].size < 5)
        if ways[row].size == 5 { continue }
        tab.click(button)
        ways[row].push(:anyone)
      }
      :remove_seat(way, seat) => {
        (row, at) = (way % ways.size, seat % ways[way % ways.size].size)
        if ways.size == 1 and ways[0].size == 1 { continue }
        tab.click(in_card(2, "Remove signature {at + 1} of way {row + 1}"))
        _ = ways[row].remove(at)
        ways.retain(seats => not seats.is_empty())
      }
      :add_way => if ways.size < 4 {
        tab.click(button_in_card(2, "Another way to sign"))
        ways.push([:anyone, :anyone])
      }
      :toggle_bar => {
        tab.click(css("#instruction-2 [type=checkbox]"))
        is_barred = not is_barred
      }
    }

    // A quick second press in the same place would be ignored as a double click.
    wait(1s)
    var expected = sample()
    expected.instructions[1].rule = Rule {
      ways: ways.map(seats => Way { seats }),
      bars_relatives: is_barred,
    }

    expect saved_draft(tab) == expected
  }
}

test "each edit to a rule changes what it says, and nothing else" (edits: Edits) {
  set_time_limit(120s)
  expect_edits_agree(edits)
}

test "relatives stay barred while the second way grows to five signatures, and goes" {
  grow = List.filled(4, Edit.add_seat(1))
  shrink = List.filled(5, Edit.remove_seat(1, 0))
  expect_edits_agree(
    [Edit.toggle_bar].list() + grow + [Edit.choose(1, 4, 3)] + shrink + [Edit.toggle_bar]
  )
}

test "a signature whose officer has left doesn't pass for any officer's" {
  tab = open_instructions()
  seat = in_card(4, "Who gives signature 1 of way 1")
  tab.type(seat, "Callum Reid")
  tab.click("Officers")
  tab.click("Change Callum Reid")
  tab.click("Remove officer")
  tab.click("Instructions")
  shown = tab.value(seat)
  tab.type(seat, "a former officer")
  expect tab.value(seat) == shown
}

test "the down arrow gets past the vacant offices, to the officers by name" {
  tab = open_instructions()
  for _ in 0..12 {
    tab.press_in(in_card(4, "Who gives signature 1 of way 1"), "down")
  }

  expect saved_draft(tab).instructions[3].rule.ways[0].seats[0] == :person("Callum Reid")
}

test "whoever is chosen for a signature, the choices keep their places" {
  var draft = sample()
  draft.instructions[2].rule.ways[0].seats = [:office("Trustee"), :office("Auditor")]
  tab = open_draft(draft, "Instructions")
  seat = "#instruction-2 .seat:first-child select[aria-label$=\"way 1\"]"
  choices = tab.texts(css("{seat} option"))
  expect choices.size == 15
  for choice in choices {
    tab.type(css(seat), choice)
    expect tab.texts(css("{seat} option")) == choices
  }
}
