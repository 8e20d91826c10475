import test_tabs { css, wait }
import ../helpers {
  button_in_card, chair, in_card, naviti, open_draft, open_instructions, remove_officer,
  saved_draft, with_aside,
}
import ../rules/sample { sample }

with test_tabs

type Place = Int where 0 <= it <= 4
type Pick = Int where 0 <= it <= 3

type Edit =
  | choose(way: Place, seat: Place, pick: Pick)
  | add_seat(way: Place)
  | remove_seat(way: Place, seat: Place)
  | add_way
  | toggle_bar
  | set_aside(Aside)
  | add_to_stand_in
  | choose_in_stand_in(seat: Place, pick: Pick)
  | remove_from_stand_in(seat: Place)

type Edits = List<Edit> where it.size <= 10

const picks: List<(Text, Seat)> = [
  ("any officer", :anyone),
  ("the Chair", :office("Chair")),
  ("any Committee member", :office("Committee member")),
  ("Priya Nair", :person("Priya Nair")),
]

// Makes the edits to the second instruction, on the page and in plain lists, and compares them.
fn expect_edits_agree(edits: [Edit]) {
  tab = open_instructions()
  var ways = sample().instructions[1].rule.ways.map(way => copy way.seats), is_barred = false
  var aside = Aside.nobody, stand_in = List<Seat>()
  for step in edits {
    match step {
      :choose(way, seat, pick) => {
        (row, at) = (way % ways.size, seat % ways[way % ways.size].size)
        tab.type(in_card(2, "Who gives signature {at + 1} of way {row + 1}"), picks[pick].0)
        ways[row][at] = picks[pick].1
      }
      :add_seat(way) => {
        row = way % ways.size
        button = in_card(2, "Add a signature to way {row + 1}")
        expect tab.is_visible(button) == (ways[row].size < 5)
        if ways[row].size == 5 { continue }
        tab.click(button)
        ways[row].push(:anyone)
      }
      :remove_seat(way, seat) => {
        (row, at) = (way % ways.size, seat % ways[way % ways.size].size)
        if ways.size == 1 and ways[0].size == 1 { continue }
        tab.click(in_card(2, "Remove signature {at + 1} of way {row + 1}"))
        _ = ways[row].remove(at)
        ways.retain(seats => not seats.is_empty())
      }
      :add_way => if ways.size < 4 {
        tab.click(button_in_card(2, "Another way to sign"))
        ways.push([:anyone, :anyone])
      }
      :toggle_bar => {
        tab.click(css("#instruction-2 [type=checkbox]"))
        is_barred = not is_barred
      }
      :set_aside(chosen) => {
        tab.type(in_card(2, "Who stands aside"), chosen.label)
        aside = chosen
        if aside == :nobody { stand_in = [] }
      }
      :add_to_stand_in => {
        (start, more) =
          (button_in_card(2, "Add a stand-in"), in_card(2, "Add a signature to the stand-in"))
        expect tab.is_visible(start) == (aside != :nobody and stand_in.is_empty())
        expect tab.is_visible(more) == (1 <= stand_in.size < 5)
        if aside == :nobody or stand_in.size == 5 { continue }
        tab.click(if stand_in.is_empty() { start } else { more })
        stand_in.grow_by(if stand_in.is_empty() { 2 } else { 1 }, :anyone)
      }
      :choose_in_stand_in(seat, pick) => if not stand_in.is_empty() {
        at = seat % stand_in.size
        tab.type(in_card(2, "Who gives signature {at + 1} of the stand-in"), picks[pick].0)
        stand_in[at] = picks[pick].1
      }
      :remove_from_stand_in(seat) => if not stand_in.is_empty() {
        at = seat % stand_in.size
        tab.click(in_card(2, "Remove signature {at + 1} of the stand-in"))
        _ = stand_in.remove(at)
      }
    }

    // A quick second press in the same place would be ignored as a double click.
    wait(1s)
    var expected = sample()
    expected.instructions[1].rule = Rule {
      ways: ways.map(seats => Way { seats }),
      bars_relatives: is_barred,
      aside,
      stand_in: if stand_in.is_empty() { none } else { Way { seats: stand_in } },
    }

    expect saved_draft(tab) == expected
  }
}

test "each edit to a rule changes what it says, and nothing else" (edits: Edits) {
  set_time_limit(120s)
  expect_edits_agree(edits)
}

test "relatives stay barred while the second way grows to five signatures, and goes" {
  grow = List.filled(4, Edit.add_seat(1))
  shrink = List.filled(5, Edit.remove_seat(1, 0))
  expect_edits_agree(
    [Edit.toggle_bar].list() + grow + [Edit.choose(1, 4, 3)] + shrink + [Edit.toggle_bar]
  )
}

test "a stand-in grows to five signatures beside four ways, and goes with its last" {
  ways = List.filled(2, Edit.add_way) + [Edit.set_aside(:connected)]
  grow = List.filled(5, Edit.add_to_stand_in) + [Edit.choose_in_stand_in(4, 3), Edit.toggle_bar]
  shrink = List.filled(5, Edit.remove_from_stand_in(0))
  expect_edits_agree(ways + grow + [Edit.set_aside(:families)] + shrink + [Edit.add_to_stand_in])
}

test "the stand-in goes when nobody stands aside, and one Undo brings both back" {
  draft = with_aside([[chair]], stand_in: [:anyone])
  tab = open_draft(draft, "Instructions")
  tab.type("Who stands aside", "nobody")
  expect saved_draft(tab) == naviti([[chair]])
  expect tab.has_text(css(".toast"), "the stand-in has gone too")
  tab.click("Undo")
  expect saved_draft(tab) == draft
}

test "a signature whose officer has left doesn't pass for any officer's" {
  tab = open_instructions()
  seat = in_card(4, "Who gives signature 1 of way 1")
  tab.type(seat, "Callum Reid")
  tab.click("Officers")
  remove_officer(tab, "Callum Reid")
  tab.click("Instructions")
  shown = tab.value(seat)
  tab.type(seat, "a former officer")
  expect tab.value(seat) == shown
}

test "the down arrow gets past the vacant offices, to the officers by name" {
  tab = open_instructions()
  for _ in 0..12 {
    tab.press_in(in_card(4, "Who gives signature 1 of way 1"), "down")
  }

  expect saved_draft(tab).instructions[3].rule.ways[0].seats[0] == :person("Callum Reid")
}

test "whoever is chosen for a signature, the choices keep their places" {
  var draft = sample()
  draft.instructions[2].rule.ways[0].seats = [:office("Trustee"), :office("Auditor")]
  tab = open_draft(draft, "Instructions")
  seat = "#instruction-2 .seat:first-child select[aria-label$=\"way 1\"]"
  choices = tab.texts(css("{seat} option"))
  expect choices.size == 15
  for choice in choices {
    tab.type(css(seat), choice)
    expect tab.texts(css("{seat} option")) == choices
  }
}
