import ../helpers { chair, member, secretary, signed_by, treasurer }
import ./committee { Officer }
import ./groups { smallest_groups }
import ./signing { Rule }

fn roster_of(offices: [List<Text>]) -> List<Member> {
  List.filled_by(offices.size, at => Member {
    officer: Officer { id: "{at}", name: "Officer {at}", island: "Norra", offices: offices[at] },
    family: at,
  })
}

// The Chair, the Treasurer, the Secretary and five Committee members.
fn eight() -> List<Member> {
  leaders: List<List<Text>> = [["Chair"], ["Treasurer"], ["Secretary"]]
  others: List<List<Text>> = List.filled(5, ["Committee member"])
  roster_of(leaders + others)
}

// The lines, and how many groups are listed after them.
fn entries(
  roster: [Member],
  seats: List<List<Seat>>,
  bars_relatives: Bool = false,
) -> (List<Line>, Int) {
  rule = signed_by(seats, bars_relatives: bars_relatives)
  listing = set_out(roster, rule.ways, smallest_groups(roster, rule))
  (listing.lines, listing.groups.size)
}

fn line(required: List<Int>, count: Int, choices: List<Int>) -> Line {
  Line { required, count, choices }
}

const all_eight: List<Int> = [0, 1, 2, 3, 4, 5, 6, 7]
const members: List<Int> = [3, 4, 5, 6, 7]

test "seven groups make a line, and six don't" {
  expect entries(eight(), [[:anyone, chair]]) == ([line([0], 1, [1, 2, 3, 4, 5, 6, 7])], 0)
  expect entries(eight()[..7], [[:anyone, chair]]) == ([], 6)
  expect entries([], [[:anyone]]) == ([], 0)
}

test "those who have to sign come in the way's order, and aren't among the choices" {
  var roster = eight()
  roster[2].officer.offices.push("Committee member")
  expect entries(roster, [[member, secretary, member, :person("0")]])
    == ([line([2, 0], 2, members)], 0)
}

test "a way that asks one person for two signatures takes no other way's groups" {
  var roster = eight()
  roster[0].officer.offices.push("Auditor")
  expect entries(roster, [[chair, :office("Auditor"), member, member], [chair, member, member]])
    == ([line([0], 2, members)], 0)
}

test "a way with two choices has no line, even where one of them takes in the other" {
  expect entries(eight(), [[member, :anyone]]) == ([], 25)
}

test "no line lets barred relatives sign together" {
  var roster = eight()
  roster[7].family = 1
  expect entries(roster, [[:anyone, :anyone]]) == ([line([], 2, all_eight)], 0)
  expect entries(roster, [[:anyone, :anyone]], bars_relatives: true) == ([], 27)
  expect entries(roster, [[treasurer, :anyone, :anyone]], bars_relatives: true)
    == ([line([1], 2, [0, 2, 3, 4, 5, 6])], 0)
}

test "no line stands for a group that has someone to spare" {
  expect entries(eight(), [[:anyone, :anyone, :anyone], [chair, treasurer]]) == ([], 51)
  expect entries(eight(), [[treasurer], [:anyone, :anyone]])
    == ([line([], 2, [0, 2, 3, 4, 5, 6, 7])], 1)
}

test "a group that two ways give counts for both" {
  expect entries(eight(), [[chair, treasurer], [:anyone, :anyone]]) == ([line([], 2, all_eight)], 0)
  expect entries(eight(), [[treasurer, :anyone], [chair, :anyone]])
    == ([line([1], 1, [0, 2, 3, 4, 5, 6, 7]), line([0], 1, [1, 2, 3, 4, 5, 6, 7])], 0)
}

test "a line is left out if another has all its groups" {
  pair: List<Seat> = [:anyone, :anyone]
  expect entries(eight(), [[member, member], pair, pair, [chair, :anyone]])
    == ([line([], 2, all_eight)], 0)
  expect entries(eight(), [[treasurer, chair, member, member], [chair, treasurer, member, member]])
    == ([line([1, 0], 2, members)], 0)
}

// A slow model, which tries every set of the eight officers, and counts a line's groups.
const titles: List<Text> = ["Chair", "Treasurer", "Committee member"]

type Person = Int where 0 <= it <= 7
type Title = Int where 0 <= it <= 2
type Ask = anyone | office(Title) | person(Person)
type Asks = List<Ask> where it.size <= 2
type Repeats = Int where 1 <= it <= 3
type Holdings = List<(Person, Title)> where it.size <= 3
type Pairs = List<(Person, Person)> where it.size <= 2

// Few ways would have one choice by chance, so each is built round a repeated signature.
data Sketch { before: Asks, is_for_members: Bool, repeats: Repeats, turns: Repeats }
type Sketches = List<Sketch> where 1 <= it.size <= 4

fn Sketch.seats(self) -> List<Seat> {
  var seats = @before.map(ask => match ask {
    :anyone => Seat.anyone
    :office(title) => Seat.office(titles[title])
    :person(person) => Seat.person("{person}")
  })

  seats.grow_by(@repeats, if @is_for_members { member } else { Seat.anyone })
  seats.rotate_left(@turns % seats.size)
  seats
}

fn fits(roster: [Member], seat: Seat, who: Int) -> Bool {
  seat == :anyone
    or seat == :person("{who}")
    or roster[who].officer.offices.any(it => seat == :office(it))
}

fn can_seat(roster: [Member], seats: [Seat], free: [Int]) -> Bool {
  seat = seats.first() else return free.is_empty()
  free.size == seats.size and free.any(who => {
    fits(roster, seat, who) and can_seat(roster, seats[1..], free.filter(it => it != who))
  })
}

fn model_groups(roster: [Member], rule: Rule) -> List<List<Int>> {
  enough = List
    .filled_by(256, bits => all_eight.filter(at => (bits >> at) & 1 == 1))
    .filter(set => rule.ways.any(way => can_seat(roster, way.seats, set)))
    .filter(
      set => not rule.bars_relatives or Set.of(set.map(it => roster[it].family)).size == set.size
    )
  enough.filter(set => not enough.any(it => it.size < set.size and it.all(who => set.has(who))))
}

fn binomial(size: Int, count: Int) -> Int {
  if count == 0 { 1 } else { binomial(size - 1, count - 1) * size / count }
}

// A way's line, and the groups that it stands for.
fn model_line(roster: [Member], way: Way, groups: [List<Int>]) -> (Line, List<List<Int>>)? {
  given = groups.filter(set => can_seat(roster, way.seats, set))
  open = way.seats.filter(seat => all_eight.count(who => fits(roster, seat, who)) > 1)
  if given.size < 7 or Set.of(open).size != 1 { return none }
  required = way.seats
    .filter(seat => seat != open[0])
    .flat_map(seat => all_eight.filter(who => fits(roster, seat, who)))
  choices = all_eight.filter(who => not required.has(who) and given.any(set => set.has(who)))
  if given.size != binomial(choices.size, open.size) { return none }
  (line(required, open.size, choices), given)
}

test "the lines agree with the model" (
  sketches: Sketches,
  also_holds: Holdings,
  relatives: Pairs,
  bars_relatives: Bool,
) {
  set_time_limit(120s)
  var roster = eight()
  for (who, title) in also_holds {
    edit offices = roster[who].officer.offices
    if not offices.has(titles[title]) { offices.push(titles[title]) }
  }

  for (one, other) in relatives { roster[one].family = roster[other].family }
  rule = Rule { ways: sketches.map(it => Way { seats: it.seats() }), bars_relatives }
  groups = model_groups(roster, rule)
  found = rule.ways.filter_map(way => model_line(roster, way, groups))
  var expected = List<Line>()
  for at, (one, given) in found {
    has_them_all = found.map(it => given.all(set => it.1.has(set)))
    is_spare = List.filled_by(found.size, other => {
      has_them_all[other] and (other < at or found[other].1.size > given.size)
    })

    if not is_spare.has(true) { expected.push(one) }
  }

  listed = smallest_groups(roster, rule)
  listing = set_out(roster, rule.ways, listed)
  expect listing.lines == expected
  expect listing.groups
    == listed.filter(group => not found.any(it => it.1.has(group.signers.sorted())))
}
