// Says many of a list's groups in one line, such as "Bo + any two of Dee, Eli, Fay, Gus and Hal".
import ./committee { Member }
import ./payments { Terms }
import ./review { Band }
import ./signing { Group, Seat, Way, is_among, may_fill }

// A way that gives no more groups than this has them listed.
const few_groups = 6

// Everyone in `required`, with any `count` of `choices`. People are given by their places.
pub data Line { required: List<Int>, count: Int, choices: List<Int> }

// A list as the mandate sets it out: its lines, and then the groups that are in none of them.
pub data Listing { lines: List<Line>, groups: List<Group> }

// Whether these people, with nobody else, are one of the line's groups.
fn Line.stands_for(self, people: [Int]) -> Bool {
  is_among(@required, people)
    and @choices.count(it => people.has(it)) == @count
    and people.all(it => @required.has(it) or @choices.has(it))
}

pub fn band_listing(roster: [Member], band: Band) -> Listing {
  set_out(roster, band.instruction.rule.ways, band.groups)
}

// What's listed under the payees who have these terms, which is nothing unless the stand-in
// applies.
pub fn stand_in_listing(roster: [Member], band: Band, terms: Terms) -> Listing {
  match band.instruction.rule.stand_in {
    some(way) if terms.uses_stand_in => set_out(roster, [way], terms.groups)
    else => Listing { lines: [], groups: [] }
  }
}

// Sets out some groups, with a line for each of these ways that can have one.
fn set_out(roster: [Member], ways: [Way], groups: [Group]) -> Listing {
  var lines = List<Line>()
  for way in ways {
    line = line_for(roster, way, groups) else continue
    if lines.any(other => is_within(line, other, groups)) { continue }
    lines.retain(other => not is_within(other, line, groups))
    lines.push(line)
  }

  Listing {
    lines,
    groups: groups.filter(group => not lines.any(it => it.stands_for(group.signers))),
  }
}

fn is_within(line: Line, other: Line, groups: [Group]) -> Bool {
  groups.all(group => not line.stands_for(group.signers) or other.stands_for(group.signers))
}

// This goes by who is in each group, and not by its `way`, which is only the first that gives it.
fn line_for(roster: [Member], way: Way, groups: [Group]) -> Line? {
  widest = try as_line(roster, way)
  given = groups.filter(group => widest.stands_for(group.signers))
  if given.size <= few_groups { return none }
  choices = widest.choices.filter(place => given.any(group => group.signers.has(place)))

  // A choice isn't listed if it joins barred relatives, or takes in another way's smaller group.
  if not lists_every_choice(given, widest.required, widest.count, choices) { return none }
  Line { ..widest, choices }
}

// A way that has one choice in it, with everyone who may fill that choice's seats.
fn as_line(roster: [Member], way: Way) -> Line? {
  var required = List<Int>(), open = List<Seat>()
  for seat in way.seats {
    if able_to_fill(roster, seat) is [only] {
      // Nobody signs twice, so such a way gives no group.
      if required.has(only) { return none }
      required.push(only)
    } else {
      open.push(seat)
    }
  }

  kind = try open.first()
  if open.any(seat => seat != kind) { return none }
  choices = able_to_fill(roster, kind).filter(place => not required.has(place))
  Line { required, count: open.size, choices }
}

fn able_to_fill(roster: [Member], seat: Seat) -> List<Int> {
  var found = List<Int>()
  for place, member in roster {
    if may_fill(member.officer, seat) { found.push(place) }
  }

  found
}

// Whether `chosen` make one of the groups with each `count` of `choices`.
fn lists_every_choice(groups: [Group], chosen: [Int], count: Int, choices: [Int]) -> Bool {
  if count == 0 { return groups.any(group => has_just(group, chosen)) }
  next = choices.first() else return true
  lists_every_choice(groups, chosen.list() + [next], count - 1, choices[1..])
    and lists_every_choice(groups, chosen, count, choices[1..])
}

fn has_just(group: Group, people: [Int]) -> Bool {
  is_among(group.signers, people) and is_among(people, group.signers)
}
