import ../helpers { signed_by, treasurer }
import ./committee { Officer }
import ./names { distinct }
import ./signing { Seat }

fn member(id: Str, offices: List<Text>, family: Int) -> Member {
  Member { officer: Officer { id, name: "Officer {id}", island: "Norra", offices }, family }
}

fn listed(roster: [Member], rule: Rule) -> List<List<Int>> {
  smallest_groups(roster, rule).map(group => group.signers)
}

const on_committee = Seat.office("Committee member")

// The treasurer is also on the committee, as is her brother, who comes next.
fn three() -> List<Member> {
  [
    member("a", ["Treasurer", "Committee member"], 0),
    member("b", ["Committee member"], 0),
    member("c", ["Committee member"], 2),
  ]
}

test "a treasurer who is on the committee can't be her own second signature" {
  expect listed(three(), signed_by([[treasurer, on_committee]])) == [[0, 1], [0, 2]]
  expect listed(three()[..1], signed_by([[treasurer, on_committee]])).is_empty()
}

test "the only treasurer isn't used up by an earlier seat that others could fill" {
  expect listed(three(), signed_by([[on_committee, treasurer]])) == [[1, 0], [2, 0]]
}

test "a group isn't listed if part of it can sign in another way" {
  expect listed(three(), signed_by([[:anyone, :anyone], [treasurer]])) == [[1, 2], [0]]
}

test "relatives can be barred from signing together" {
  expect listed(three(), signed_by([[:anyone, :anyone]], bars_relatives: true)) == [[0, 2], [1, 2]]
}

test "any five of ten officers make 252 groups" {
  roster = List.filled_by(10, at => member("{at}", [], at))
  expect listed(roster, signed_by([List.filled(5, Seat.anyone)])).size == 252
}

// A slow model, which tries every order of every set of people.
type Trio = Int where 0 <= it <= 2
type Ask = anyone | office(Trio) | person(Trio)
type Asks = List<Ask> where 1 <= it.size <= 4
type Choices = List<Asks> where 1 <= it.size <= 3
data Sketch { offices: List<Trio>, family: Trio }
type Sketches = List<Sketch> where it.size <= 5

fn can_seat(all: [Sketch], asks: [Ask], free: [Int], bars_relatives: Bool) -> Bool {
  ask = asks.first() else return true
  free.any(who => {
    fits = match ask {
      :anyone => true
      :office(office) => all[who].offices.has(office)
      :person(person) => person == who
    }

    rest =
      free.filter(it => it != who and not (bars_relatives and all[it].family == all[who].family))
    fits and can_seat(all, asks[1..], rest, bars_relatives)
  })
}

fn model_groups(all: [Sketch], choices: [Asks], bars_relatives: Bool) -> List<List<Int>> {
  var enough = List<List<Int>>()
  for bits in 0..(1 << all.size) {
    people = List.filled_by(all.size, at => Int(at)).filter(at => (bits >> at) & 1 == 1)
    if choices.any(asks => can_seat(all, asks, people, bars_relatives)) { enough.push(people) }
  }

  enough.filter(people => people.all(gone => not enough.has(people.filter(it => it != gone))))
}

fn seat_for(ask: Ask) -> Seat {
  match ask {
    :anyone => :anyone
    :office(office) => :office("{office}")
    :person(person) => :person("{person}")
  }
}

test "the groups agree with the model" (all: Sketches, choices: Choices, bars_relatives: Bool) {
  roster = List.filled_by(all.size, at => {
    member("{at}", distinct(all[at].offices.map(office => "{office}")), all[at].family)
  })

  rule = signed_by(choices.map(asks => asks.map(seat_for)), bars_relatives: bars_relatives)
  expect listed(roster, rule).map(signers => signers.sorted()).sorted()
    == model_groups(all, choices, bars_relatives).sorted()
}
