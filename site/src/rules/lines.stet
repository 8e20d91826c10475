// Says many of a list's groups in one line, such as "Bo + any two of Dee, Eli, Fay, Gus and Hal".
import ./committee { Member }
import ./payees { Payee }
import ./payments { Terms, are_terms, can_pay, the_payees_groups_decide }
import ./review { Band, is_worked_out }
import ./signing {
  Group, Seat, Way, has_one_among, is_among, max_ways, may_fill, satisfies, the_list_decides,
}

// A way that gives no more groups than this has them listed.
const few_groups = 6

// Everyone in `required`, with any `count` of `choices`. People are given by their places.
pub data Line { required: List<Int>, count: Int, choices: List<Int> }

// A list as the mandate sets it out: its lines, and then the groups that are in none of them.
pub data Listing { lines: List<Line>, groups: List<Group> }

// Whether these people, with nobody else, are one of the line's groups.
fn Line.stands_for(self, people: [Int]) -> Bool {
  is_among(@required, people)
    and @choices.count(it => people.has(it)) == @count
    and people.all(it => @required.has(it) or @choices.has(it))
}

// What a clerk looks for: a listed group, or all of a line's required people and enough of its
// choices. Extra signatures do no harm.
pub spec fn Listing.accepts(self, people: [Int]) -> Bool {
  has_one_among(@groups, people) or any line in @lines { line.accepts(people) }
}

pub spec fn Line.accepts(self, people: [Int]) -> Bool {
  is_among(@required, people) and @choices.count(it => people.has(it)) >= @count
}

// Nobody is named twice, and the choices are in the order of the officers' table.
pub spec fn Line.is_tidy(self) -> Bool {
  (every later, one in @required {
    not @choices.has(one) and every earlier in 0..later { @required[earlier] != one }
  })
    and every later, one in @choices {
      every earlier in 0..later { @choices[earlier] < one }
    }
}

// The line stands for more than six of the groups, and for nothing else.
pub spec fn is_line_of(groups: [Group], line: Line) -> Bool {
  line.is_tidy()
    and groups.count(group => line.stands_for(group.signers)) > 6
    and (every people: List<Int> {
      if line.stands_for(people) {
        any group in groups { has_just(group, people) }
      }
    })
    and every people: List<Int> {
      if line.accepts(people) { has_one_among(groups, people) }
    }
}

// Each group is in a line or else is listed as it was, and the list is no longer.
pub spec fn is_listing_of(groups: [Group], listing: Listing) -> Bool {
  (every line in listing.lines { is_line_of(groups, line) })
    and listing.groups
      == groups.filter(group => not listing.lines.any(it => it.stands_for(group.signers)))
    and listing.lines.size + listing.groups.size <= groups.size
}

pub fn band_listing(roster: [Member], band: Band) -> Listing {
  claim is_listing_of(band.groups, result)

  set_out(roster, band.instruction.rule.ways, band.groups)
}

// What's listed under the payees who have these terms, if the stand-in applies to them.
pub fn stand_in_listing(roster: [Member], terms: Terms) -> Listing? {
  claim (result is none) == (terms.stand_in is none)
  claim if result is some(listing) { is_listing_of(terms.groups, listing) }

  set_out(roster, [try terms.stand_in], terms.groups)
}

// Sets out some groups, with a line for each of these ways that can have one.
fn set_out(roster: [Member], ways: [Way], groups: [Group]) -> Listing {
  proved require ways.size <= max_ways
  claim is_listing_of(groups, result)

  var lines = List<Line>()
  for at, way in ways {
    invariant lines.size <= at and every line in lines { is_line_of(groups, line) }

    line = line_for(roster, way, groups) else continue
    if lines.any(other => is_within(line, other, groups)) { continue }
    lines.retain(other => not is_within(other, line, groups))
    lines.push(line)
  }

  // The first line alone takes away more entries than all the lines add.
  proof if lines.first() is some(first) {
    counts_overlap(
      groups,
      group => first.stands_for(group.signers),
      group => not lines.any(it => it.stands_for(group.signers)),
    )
  }

  Listing {
    lines,
    groups: groups.filter(group => not lines.any(it => it.stands_for(group.signers))),
  }
}

fn is_within(line: Line, other: Line, groups: [Group]) -> Bool {
  groups.all(group => not line.stands_for(group.signers) or other.stands_for(group.signers))
}

// This goes by who is in each group, and not by its `way`, which is only the first that gives it.
fn line_for(roster: [Member], way: Way, groups: [Group]) -> Line? {
  claim if result is some(line) { is_line_of(groups, line) }

  widest = try as_line(roster, way)
  given = groups.filter(group => widest.stands_for(group.signers))
  choices = widest.choices.filter(place => given.any(group => group.signers.has(place)))
  line = Line { ..widest, choices }
  if groups.count(group => line.stands_for(group.signers)) <= few_groups { return none }

  // A choice isn't listed if it joins barred relatives, or takes in another way's smaller group.
  if not lists_every_choice(given, line.required, line.count, line.choices) { return none }
  line
}

// A way that has one choice in it, with everyone who may fill that choice's seats.
fn as_line(roster: [Member], way: Way) -> Line? {
  claim if result is some(line) { line.is_tidy() and line.count >= 1 }

  var required = List<Int>(), open = List<Seat>()
  for seat in way.seats {
    if able_to_fill(roster, seat) is [only] {
      // Nobody signs twice, so such a way gives no group.
      if required.has(only) { return none }
      required.push(only)
    } else {
      open.push(seat)
    }
  }

  kind = try open.first()
  if open.any(seat => seat != kind) { return none }
  choices = able_to_fill(roster, kind).filter(place => not required.has(place))
  Line { required, count: open.size, choices }
}

fn able_to_fill(roster: [Member], seat: Seat) -> List<Int> {
  claim every later, one in result {
    every earlier in 0..later { result[earlier] < one }
  }

  var found = List<Int>()
  for place, member in roster {
    if may_fill(member.officer, seat) { found.push(place) }
  }

  found
}

// Whether `chosen` make one of the groups with each `count` of `choices`.
fn lists_every_choice(groups: [Group], chosen: [Int], count: Int, choices: [Int]) -> Bool {
  proved require count >= 0
  claim if result {
    every people: List<Int> {
      if is_among(chosen, people) and choices.count(it => people.has(it)) >= count {
        has_one_among(groups, people)
      }
    }
  }

  claim if result {
    every people: List<Int> {
      if is_among(chosen, people)
          and choices.count(it => people.has(it)) == count
          and people.all(it => chosen.has(it) or choices.has(it)) {
        any group in groups { has_just(group, people) }
      }
    }
  }

  if count == 0 { return groups.any(group => has_just(group, chosen)) }
  next = choices.first() else return true
  lists_every_choice(groups, chosen.list() + [next], count - 1, choices[1..])
    and lists_every_choice(groups, chosen, count, choices[1..])
}

fn has_just(group: Group, people: [Int]) -> Bool {
  is_among(group.signers, people) and is_among(people, group.signers)
}

// A clerk who reads the lines pays just when one who had every group would.
pub proof fn lines_change_no_answer(groups: [Group], listing: Listing, people: List<Int>) {
  require is_listing_of(groups, listing)
  claim listing.accepts(people) == has_one_among(groups, people)
  claim if listing.lines.is_empty() { listing.groups == groups }
}

// So a band's list never lets the wrong people pay, or refuses the right ones.
pub proof fn the_bands_listing_decides(roster: [Member], band: Band, people: List<Int>) {
  require is_worked_out(roster, band)
  claim band_listing(roster, band).accepts(people)
    == satisfies(roster, band.instruction.rule, people)

  lines_change_no_answer(band.groups, band_listing(roster, band), people)
  the_list_decides(roster, band.instruction.rule, band.groups, people)
}

// Nor does the list under a payee.
pub proof fn the_stand_ins_listing_decides(
  roster: [Member],
  band: Band,
  payee: Payee,
  terms: Terms,
  people: List<Int>,
) {
  require is_worked_out(roster, band)
    and are_terms(roster, band, payee, terms)
    and terms.stand_in is not none
  claim stand_in_listing(roster, terms) is some(listing)
    and listing.accepts(people) == can_pay(roster, band.instruction.rule, payee, people)

  if stand_in_listing(roster, terms) is some(listing) {
    lines_change_no_answer(terms.groups, listing, people)
  }

  the_payees_groups_decide(roster, band, payee, terms.groups, people)
}

// Each group that a band's line stands for satisfies the rule, and would fail if any member were
// removed.
pub proof fn a_lines_groups_are_minimal(
  roster: [Member],
  band: Band,
  line: Line,
  people: List<Int>,
  removed: Int,
) {
  require is_worked_out(roster, band) and is_line_of(band.groups, line)
  require line.stands_for(people) and people.has(removed)
  claim satisfies(roster, band.instruction.rule, people)
  claim not satisfies(roster, band.instruction.rule, people.filter(it => it != removed))

  if band.groups.first_where(it => has_just(it, people)) is some(group) {
    // A listed group among the rest would be inside this one, and so would be this one.
    rest = people.filter(it => it != removed)
    the_list_decides(roster, band.instruction.rule, band.groups, rest)
    if band.groups.first_where(it => is_among(it.signers, rest)) is some(other) {
      prove is_among(other.signers, group.signers)
    }
  }
}
