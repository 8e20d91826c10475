import ./committee { shared_families }
import ./instructions { any_two }
import ./review { Review }
import ./sample { sample }
import ./signing { Rule }

test "a known island or office keeps its spelling, and an office is held once" {
  var draft = sample()
  offices: List<Text> = ["treasurer ", "TREASURER", "harbour  master", "Harbour Master", " "]
  save_officer(edit draft, Entry {
    id: "new",
    name: " Ana  Leask ",
    island: "selkie holm",
    offices,
  })

  expect draft.committee.officers.last() == Officer {
    id: "new",
    name: "Ana Leask",
    island: "Selkie Holm",
    offices: ["Treasurer", "Harbour master"],
  }
}

test "a vacant office that an instruction asks for is filled however it's typed" {
  var draft = sample()
  draft.instructions[0].rule.ways[0].seats = [:office("Harbour Master")]
  save_officer(edit draft, Entry {
    id: "new",
    name: "Ana",
    island: "Norra",
    offices: ["harbour master"],
  })

  expect Review(draft).decide(100, [6]) is :pay(0, _)
}

test "an eleventh officer is refused, and the tenth can still be changed" {
  var draft = Draft.blank()
  for n in 1..=10 {
    save_officer(edit draft, Entry { id: "{n}", name: "No. {n}", island: "Norra" })
  }

  expect save_officer(edit draft, Entry { id: "11", name: "Ana", island: "Norra" }) fails :too_many
  save_officer(edit draft, Entry { id: "10", name: "Ana", island: "Norra" })
}

test "two officers stay one family when the one who linked them leaves" {
  var draft = sample()
  add_tie(edit draft, Tie { one: "Priya Nair", kinship: :partner, other: "Magnus Tait" })
  remove_officer(edit draft, "Magnus Tait")
  expect shared_families(draft.committee.roster()) == [[0, 2], [1, 3]]
}

test "four relatives of one officer are still barred from signing together once she leaves" {
  var draft = sample()
  draft.committee.ties = ["Morag Isbister", "Erlend Tait", "Inga Isbister", "Magnus Tait"].map(
    other => Tie { one: "Priya Nair", kinship: :cousin, other }
  )
  draft.instructions[1].rule = Rule { ways: [any_two()], bars_relatives: true }
  remove_officer(edit draft, "Priya Nair")
  expect shared_families(draft.committee.roster()) == [[0, 1, 2, 3]]
  expect Review(draft).decide(900, [0, 1, 2, 3]) is :refuse(1)
  expect Review(draft).decide(900, [3, 4]) is :pay(1, _)
}

// A file that's opened can have such an id, and can give a pair two relationships.
test "a relative whose id is empty, or who is related twice over, stays in the family" {
  var draft = sample()
  save_officer(edit draft, Entry { id: "", name: "Ana Leask", island: "Norra" })
  draft.committee.ties.push(Tie { one: "", kinship: :cousin, other: "Magnus Tait" })
  draft.committee.ties.push(Tie { one: "Magnus Tait", kinship: :in_law, other: "" })
  remove_officer(edit draft, "Magnus Tait")
  expect shared_families(draft.committee.roster()) == [[0, 2], [1, 5]]
}

test "a pair's new relationship replaces their old one" {
  var draft = sample()
  add_tie(edit draft, Tie { one: "Magnus Tait", kinship: :cousin, other: "Erlend Tait" })
  expect draft.committee.ties.map(tie => tie.kinship) == [:parent, :cousin]
}

test "a spelling that's corrected in one tab outlasts a dialog in another, and undoes nothing" {
  opened = Entry { id: "1", name: "Ana", island: "Fair isle", offices: ["Vice chair"] }

  // The columns are what this tab entered, what the other saved, and what's meant by the two.
  (entered, saved, meant) = each(
    (("Fair isle", "Vice chair"), ("Fair Isle", "Vice Chair"), ("Fair Isle", "Vice Chair")),
    (("Norra", "Manager"), ("Fair Isle", "Vice Chair"), ("Norra", "Manager")),
    (("Fair Isle", "Vice Chair"), ("Norra", "Manager"), ("Norra", "Manager")),
    (("NORRA", "MANAGER"), ("Norra", "Manager"), ("Norra", "Manager")),
  )

  now = Officer { id: "1", name: "Ana", island: Name(saved.0), offices: [saved.1] }
  var draft = Draft.blank()
  draft.committee.officers.push(now)
  entry = Entry { ..opened, island: entered.0, offices: [entered.1] }
  save_officer(edit draft, entry.brought_up_to_date(opened, now))
  expect draft.committee.officers == [Officer { ..now, island: Name(meant.0), offices: [meant.1] }]
}

test "a spelling isn't corrected by an entry that's refused, or by one that leaves it alone" {
  var draft = sample()
  draft.committee.officers[5].island = "selkie holm"
  before = copy draft
  entry = Entry { id: "Callum Reid", island: "Selkie Holm", offices: ["Committee member"] }
  expect save_officer(edit draft, entry) fails :no_name
  save_officer(edit draft, Entry { ..entry, name: "Callum Reid", island: "selkie holm" })
  expect draft == before
}
