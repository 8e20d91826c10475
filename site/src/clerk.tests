// A clerk reads the mandate off the page, and must do just what the committee's minutes say. The
// minutes are generated, and a slow model that shares no code with the rules works out their
// meaning.
import test_tabs { BrowserTab, css }
import ./helpers { open_draft, remove_officer }
import ./rules/amounts { Limits }
import ./rules/committee { Committee, Officer, Tie }
import ./rules/draft { Details, Draft, Instruction }
import ./rules/payees { Payee }
import ./rules/signing { Aside, Rule, Seat, Way }

with test_tabs

const names: List<Text> = ["Ana", "Bo", "Cy", "Di", "Ed", "Flo"]
const payee_names: List<Text> = names + ["Boat", "Shop"]
const titles: List<Text> = ["Chair", "Treasurer"]

type Person = Int where 0 <= it <= 5
type Title = Int where 0 <= it <= 1
type Ask = anyone | office(Title) | person(Person)
type Asks = List<Ask> where 1 <= it.size <= 3
type Ways = List<Asks> where 1 <= it.size <= 3
type Width = Int where 1 <= it <= 1200
type Pairs = List<(Person, Person)> where it.size <= 3
type People = List<Person> where 1 <= it.size <= 3
type Firms = List<People> where it.size <= 2
type Clauses = List<Clause> where 1 <= it.size <= 3

// It covers the next `width` amounts, or all the rest if it's the last.
data Clause {
  width: Width,
  says_above: Bool,
  says_below: Bool,
  ways: Ways,
  bars_relatives: Bool,
  aside: Aside,
  stand_in: Asks?,
}

// Ana is the Chair and Bo the Treasurer, and anyone may hold those offices too. Each of `firms` is
// a payee, and has the officers that it's connected to.
data Minutes {
  also_holds: List<(Person, Title)>,
  ties: Pairs,
  away: People,
  firms: Firms,
  clauses: Clauses,
  is_reversed: Bool,
}

const everyone: List<Int> = [0, 1, 2, 3, 4, 5]

// A payee is given by their place in `payee_names`.
const anyone_else = -1

fn Minutes.payees(self) -> List<Int> { List.filled_by(names.size + @firms.size, at => Int(at)) }

fn Minutes.with_nobody_aside(take self) -> Minutes {
  for edit clause in @clauses { clause.aside = :nobody }
  self
}

// Few minutes would give a line by chance. In these, each way and stand-in keeps just its first
// signature, and has two more from any officers.
fn Minutes.with_long_lists(take self) -> Minutes {
  for edit clause in @clauses {
    clause.ways = clause.ways.map(with_any_two)
    clause.stand_in = with_any_two(clause.stand_in else [:anyone])
  }

  self
}

fn with_any_two(asks: Asks) -> Asks { [asks[0], :anyone, :anyone] }

fn Minutes.holds(self, person: Int, title: Int) -> Bool {
  person == title or @also_holds.any(((who, what)) => who == person and what == title)
}

fn Minutes.first_amount(self, clause: Int) -> Int {
  1 + @clauses[..clause].sum(it => Int(it.width))
}

fn Minutes.are_related(self, one: Int, other: Int, links: Int = 3) -> Bool {
  one == other
    or (links > 0 and @ties.any(((a, b)) => {
      (a == one and @are_related(b, other, links: links - 1))
        or (b == one and @are_related(a, other, links: links - 1))
    }))
}

fn Minutes.can_seat(self, asks: [Ask], free: [Int], bars_relatives: Bool) -> Bool {
  ask = asks.first() else return true
  free.any(who => {
    fits = match ask {
      :anyone => true
      :office(title) => @holds(who, title)
      :person(person) => person == who
    }

    rest = free.filter(it => it != who and not (bars_relatives and @are_related(it, who)))
    fits and @can_seat(asks[1..], rest, bars_relatives)
  })
}

fn Minutes.clause_for(self, amount: Int) -> Clause {
  var at = @clauses.size - 1
  while @first_amount(at) > amount { at -= 1 }
  @clauses[at]
}

// An officer who has `gone` is connected to nobody, though their relatives stay one family.
fn Minutes.stands_aside(self, clause: Clause, payee: Int, person: Int, gone: Int? = none) -> Bool {
  connected = everyone
    .filter(it => gone != it)
    .filter(
      it => it == payee
        or (payee >= names.size and @firms[payee - names.size].any(one => one == it))
    )
  match clause.aside {
    :nobody => false
    :connected => connected.has(person)
    :families => connected.any(it => @are_related(it, person))
  }
}

fn Minutes.can_sign(self, clause: Clause, payee: Int, people: [Int], ways: [Asks]) -> Bool {
  counted = people.filter(it => not @stands_aside(clause, payee, it))
  ways.any(asks => @can_seat(asks, counted, clause.bars_relatives))
}

// The stand-in, if it applies to this payee.
fn Minutes.stand_in(self, clause: Clause, payee: Int) -> Asks? {
  has_lost_all = @can_sign(clause, anyone_else, everyone, clause.ways)
    and not @can_sign(clause, payee, everyone, clause.ways)
  if has_lost_all { clause.stand_in } else { none }
}

fn Minutes.allow(self, amount: Int, people: [Int], payee: Int = anyone_else) -> Bool {
  clause = @clause_for(amount)
  match @stand_in(clause, payee) {
    some(asks) => @can_sign(clause, payee, people, [asks])
    none => @can_sign(clause, payee, people, clause.ways)
  }
}

// The sets of people who can pay, with nobody to spare.
fn Minutes.groups(self, amount: Int, payee: Int) -> List<List<Int>> {
  enough = subsets().filter(people => @allow(amount, people, payee: payee))
  enough.filter(people => people.all(gone => not enough.has(people.filter(it => it != gone))))
}

fn Minutes.draft(self) -> Draft {
  officers = List.filled_by(names.size, at => Officer {
    id: "{at}",
    name: names[at],
    island: if @away.any(it => it == at) { "Waya" } else { "Norra" },
    offices: [0, 1].filter(title => @holds(at, title)).map(title => copy titles[title]),
  })

  ties = @ties
    .filter(((a, b)) => a != b)
    .map(((a, b)) => Tie { one: "{a}", kinship: :cousin, other: "{b}" })
  var instructions = List.filled_by(@clauses.size, at => @instruction(at))
  if @is_reversed { instructions.reverse() }
  Draft {
    details: Details { cooperative: "Six Boats", home_island: "Norra" },
    committee: Committee { officers, ties },
    instructions,
    payees: List.filled_by(@firms.size, at => Payee {
      id: "firm {at}",
      name: payee_names[names.size + at],
      connections: @firms[at].map(it => "{it}"),
    }),
  }
}

fn Minutes.instruction(self, at: Int) -> Instruction {
  (clause, first, next) = (@clauses[at], @first_amount(at), @first_amount(at + 1))
  limits = Limits {
    start: if clause.says_above { :above } else { :from },
    low: if clause.says_above { first - 1 } else { first },
    end: if at == @clauses.size - 1 {
      :no_limit
    } else if clause.says_below {
      :below
    } else {
      :up_to
    },
    high: if clause.says_below { next } else { next - 1 },
  }

  ways = clause.ways.map(asks => Way { seats: asks.map(seat_for) })
  stand_in = if clause.aside == :nobody {
    none
  } else {
    clause.stand_in.map(asks => Way { seats: asks.map(seat_for) })
  }

  rule = Rule { ways, bars_relatives: clause.bars_relatives, aside: clause.aside, stand_in }
  Instruction { id: "{at}", limits, rule }
}

fn seat_for(ask: Ask) -> Seat {
  match ask {
    :anyone => :anyone
    :office(title) => :office(titles[title])
    :person(person) => :person("{person}")
  }
}

// What the clerk reads under one band's heading.
data PrintedBand {
  letter: Text,
  first: Int,
  last: Int,
  groups: List<List<Int>>,
  exceptions: List<PrintedException>,
  examples: List<PrintedExample>,
}

data PrintedException { payees: List<Int>, uncounted: List<Int>, stand_ins: List<List<Int>> }
data PrintedExample { amount: Int, payee: Int, people: List<Int>, answer: Text }

// This follows the mandate's steps, and knows nothing else.
fn PrintedBand.pays(self, people: [Int], payee: Int) -> Bool {
  var groups = copy @groups, counted = people.list()
  if @exceptions.first_where(it => it.payees.has(payee)) is some(exception) {
    counted.retain(it => not exception.uncounted.has(it))
    if not exception.stand_ins.is_empty() { groups = copy exception.stand_ins }
  }

  groups.any(group => group.all(it => counted.has(it)))
}

fn read_payee(text: Str) -> Int {
  if text == "Anyone else" { return anyone_else }
  payee_names.find_where(it => it == text) else panic("no such payee")
}

fn read_exception(tab: BrowserTab, place: Str) -> PrintedException {
  payees = tab.texts(css("{place} strong"))
  (_, rest) = tab.texts(css("{place} p"))[0].cut_text("{payees[payees.size - 1]}, ")
  (sentence, _) = (rest else panic("no signature is named")).cut('.')
  PrintedException {
    payees: payees.map(read_payee),
    uncounted: everyone.filter(it => sentence.contains(names[it])),
    stand_ins: tab.texts(css("{place} li")).flat_map(read_entry),
  }
}

fn read_example(cells: [Text]) -> PrintedExample {
  PrintedExample {
    amount: read_money(cells[0]) else panic("an example has no amount"),
    payee: if cells.size == 5 { read_payee(cells[1]) } else { anyone_else },
    people: read_people(cells[cells.size - 3]),
    answer: cells[cells.size - 2],
  }
}

fn read_money(text: Str) -> Int? { (try text.strip_prefix("$")).replace(",", "").to_int() }

fn read_people(text: Str) -> List<Int> {
  if text == "None" { return [] }
  text.split_text(" + ")
    .map(name => Int(names.find_where(it => it == name) else panic("no such officer")))
}

// The groups that an entry stands for, as the mandate's steps say to read it.
fn read_entry(text: Str) -> List<List<Int>> {
  (start, some(end)) = text.cut_text(" of ") else return [read_people(text)]
  parts = start.split_text(" + ")
  required = parts[..parts.size - 1].flat_map(read_people)
  choices = end.replace(" and ", ", ").split_text(", ").flat_map(read_people)
  count = ["any one", "any two", "any three"].find(parts[parts.size - 1].lower_ascii())
    else panic("the line has no number")
  subsets()
    .filter(it => it.size == count + 1 and it.all(who => choices.has(who)))
    .map(it => required + it)
}

fn read_band(tab: BrowserTab, letter: Str) -> PrintedBand {
  section = "[aria-label=\"Band {letter}\"]"
  heading = tab.texts(css("{section} h3"))[0]
  amounts = heading.words().list().filter_map(read_money)
  has_no_limit = heading.ends_with("or more") or heading.ends_with("Any amount")
  PrintedBand {
    letter,
    first: amounts.first() else 1,
    last: if has_no_limit { Int.max_value() } else { amounts[amounts.size - 1] },
    groups: tab.texts(css("{section} .groups li")).flat_map(read_entry),
    exceptions: List.filled_by(tab.count(css("{section} .exception")), at => {
      read_exception(tab, "{section} .exception:nth-child({at + 1} of .exception)")
    }),
    examples: tab.texts(css("{section} tbody td"))
      .chunks(tab.count(css("{section} th")))
      .map(read_example),
  }
}

fn subsets() -> List<List<Int>> {
  List.filled_by(64, bits => everyone.filter(at => (bits >> at) & 1 == 1))
}

test "a clerk who follows the mandate pays just what the minutes allow" (drawn: Minutes) {
  set_time_limit(120s)
  expect_clerk_agrees(drawn.with_nobody_aside())
  if drawn.clauses.any(it => it.aside != :nobody) { expect_clerk_agrees(drawn) }
}

test "so does a clerk whose mandate has lines" (drawn: Minutes) {
  set_time_limit(120s)
  expect_clerk_agrees(drawn.with_long_lists())
}

fn expect_clerk_agrees(minutes: Minutes) {
  tab = open_draft(minutes.draft(), "Mandate")
  firsts = List.filled_by(minutes.clauses.size, at => minutes.first_amount(at))
  payees = minutes.payees() + [anyone_else]
  if firsts.any(amount => payees.any(payee => not minutes.allow(amount, everyone, payee: payee))) {
    expect tab.is_visible("The mandate can't be finished yet")
    tab.close()
    return
  }

  bands = tab.texts(css(".band .letter")).map(text => read_band(tab, text.replace("Band ", "")))
  for amount in firsts + firsts[1..].map(first => first - 1) + [999_999] {
    found = bands.filter(band => band.first <= amount <= band.last)
    expect found.size == 1
    for people in subsets() {
      for payee in payees {
        expect found[0].pays(people, payee) == minutes.allow(amount, people, payee: payee)
      }
    }
  }

  expect tab.has_text(css(".document > section:first-of-type"), "A line that says")
    == tab.texts(css(".band li")).any(it => it.contains(" of "))
  for band in bands {
    for group in band.groups {
      for gone in group {
        expect not minutes.allow(band.first, group.filter(it => it != gone))
      }
    }

    expect_exceptions_agree(minutes, band)
    expect_examples_agree(minutes, band)
  }

  for person, listed in tab.texts(css(".signatories td:nth-child(4)")) {
    letters = bands
      .filter(
        band => payees.any(payee => minutes.groups(band.first, payee).any(it => it.has(person)))
      )
      .map(it => copy it.letter)
    expect listed == if letters.is_empty() { "None" } else { letters.join(", ") }
  }

  tab.close()
}

fn expect_exceptions_agree(minutes: Minutes, band: PrintedBand) {
  clause = minutes.clause_for(band.first)
  expect band.exceptions.flat_map(it => it.payees).sorted()
    == minutes.payees().filter(_ => clause.aside != :nobody)
  expect Set.of(band.exceptions.map(it => it.uncounted)).size == band.exceptions.size
  for exception in band.exceptions {
    for payee in exception.payees {
      expect exception.uncounted == everyone.filter(it => minutes.stands_aside(clause, payee, it))
      expect exception.stand_ins.map(it => it.sorted()).sorted()
        == minutes.groups(band.first, payee)
          .filter(_ => minutes.stand_in(clause, payee) is not none)
          .sorted()
    }
  }
}

fn expect_examples_agree(minutes: Minutes, band: PrintedBand) {
  for it in band.examples {
    expect band.first <= it.amount <= band.last
    expect it.answer
      == if minutes.allow(it.amount, it.people, payee: it.payee) { "Pay" } else { "Refuse" }
  }

  answers = band.examples.filter(it => it.payee == anyone_else).map(it => copy it.answer)
  expect answers.has("Pay") and answers.has("Refuse")

  (clause, named) =
    (minutes.clause_for(band.first), band.examples.filter(it => it.payee != anyone_else))
  expect named.any(it => it.answer == "Pay") == (clause.aside != :nobody)
  expect named.any(it => it.answer == "Pay" and minutes.stand_in(clause, it.payee) is not none)
    == minutes.payees().any(payee => minutes.stand_in(clause, payee) is not none)
  expect named.any(it => it.answer == "Refuse" and minutes.allow(it.amount, it.people))
    == minutes.payees().any(payee => {
      band.groups.any(group => not minutes.allow(band.first, group, payee: payee))
    })
}

// What's said about payments to a payee, in the words that a finding's title has.
const kinds: List<Text> = ["One person", "but not less", "One family", "a boat", "takes fewer"]

fn Minutes.is_worrying(self, at: Int, kind: Str, payee: Int) -> Bool {
  amount = @first_amount(at)
  groups = @groups(amount, payee)
  match kind {
    "One person" => at == @clauses.size - 1 and groups.any(it => it.size == 1)
    "but not less" => List.filled_by(at, lower => @first_amount(lower)).any(less => {
      @allow(less, everyone, payee: payee) and groups.any(it => not @allow(less, it, payee: payee))
    })
    "One family" => groups.any(it => it.size > 1 and it.all(one => @are_related(it[0], one)))
    "a boat" => not groups.is_empty() and groups.all(it => @away.any(one => it.has(one)))
    else => @stand_in(@clauses[at], payee) is some(asks)
      and not groups.is_empty()
      and @groups(amount, anyone_else).all(it => asks.size < it.size)
  }
}

test "the findings name just the payees that the minutes give cause for" (minutes: Minutes) {
  set_time_limit(120s)
  tab = open_draft(minutes.draft(), "Officers")
  for at, clause in minutes.clauses {
    number = if minutes.is_reversed { minutes.clauses.size - at } else { at + 1 }
    amount = minutes.first_amount(at)
    stranded = minutes.payees().filter(payee => {
      minutes.allow(amount, everyone) and not minutes.allow(amount, everyone, payee: payee)
    })

    expect payees_named(tab, ".blockers", number, "Nobody can pay")
      == [stranded].filter(it => not it.is_empty())
    for kind in kinds {
      has_it_already = minutes.is_worrying(at, kind, anyone_else)
      named = minutes.payees().filter(payee => {
        minutes.is_worrying(at, kind, payee)
          and (not has_it_already or minutes.stand_in(clause, payee) is not none)
      })

      expect (kind, payees_named(tab, ".warnings", number, kind))
        == (kind, [named].filter(it => not it.is_empty()))
    }
  }
}

// The payees in the title of each finding of this kind that leads to an instruction, and has any.
fn payees_named(tab: BrowserTab, list: Str, number: Int, kind: Str) -> List<List<Int>> {
  links = tab.texts(css("{list} li .link"))
  var found = List<List<Int>>()
  for at, title in tab.texts(css("{list} h3")) {
    if links[at] != "See instruction {number}" or not title.contains(kind) { continue }
    named = title.replace(",", "")
      .words()
      .list()
      .filter_map(word => payee_names.find_where(it => it == word))
    if not named.is_empty() { found.push(named.map(it => Int(it))) }
  }

  found
}

fn Minutes.stops_standing_aside(self, payee: Int, person: Int, gone: Int) -> Bool {
  person != gone and @clauses.any(clause => {
    @stands_aside(clause, payee, person) and not @stands_aside(clause, payee, person, gone: gone)
  })
}

test "a removal's message names just who stops standing aside, and for whom" (
  minutes: Minutes,
  gone: Person,
) {
  set_time_limit(120s)
  tab = open_draft(minutes.draft(), "Officers")
  remove_officer(tab, names[gone])
  said = tab.texts(css(".toast")).first_where(it => it.contains(" aside for ")) else ""
  (officers, payees) = said.cut('.').0.cut_text(" aside for ")
  for person in everyone {
    for payee in minutes.payees() {
      is_named = officers.contains(names[person]) and (payees else "").contains(payee_names[payee])
      expect is_named == minutes.stops_standing_aside(payee, person, gone)
    }
  }

  expect said.is_empty() or everyone.any(person => minutes.stops_standing_aside(gone, person, gone))
}
