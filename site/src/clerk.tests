// A clerk reads the mandate off the page, and must do just what the committee's minutes say. The
// minutes are generated, and a slow model that shares no code with the rules works out their
// meaning.
import test_tabs { BrowserTab, css }
import ./helpers { open_draft }
import ./rules/amounts { Limits }
import ./rules/committee { Committee, Officer, Tie }
import ./rules/draft { Details, Draft, Instruction }
import ./rules/signing { Rule, Seat, Way }

with test_tabs

const names: List<Text> = ["Ana", "Bo", "Cy", "Di", "Ed"]
const titles: List<Text> = ["Chair", "Treasurer"]

type Person = Int where 0 <= it <= 4
type Title = Int where 0 <= it <= 1
type Ask = anyone | office(Title) | person(Person)
type Asks = List<Ask> where 1 <= it.size <= 3
type Ways = List<Asks> where 1 <= it.size <= 3
type Width = Int where 1 <= it <= 1200
type Pairs = List<(Person, Person)> where it.size <= 3
type Clauses = List<Clause> where 1 <= it.size <= 3

// It covers the next `width` amounts, or all the rest if it's the last.
data Clause { width: Width, says_above: Bool, says_below: Bool, ways: Ways, bars_relatives: Bool }

// Ana is the Chair and Bo the Treasurer, and anyone may hold those offices too.
data Minutes { also_holds: List<(Person, Title)>, ties: Pairs, clauses: Clauses, is_reversed: Bool }

fn Minutes.holds(self, person: Int, title: Int) -> Bool {
  person == title or @also_holds.any(((who, what)) => who == person and what == title)
}

fn Minutes.first_amount(self, clause: Int) -> Int {
  1 + @clauses[..clause].sum(it => Int(it.width))
}

fn Minutes.are_related(self, one: Int, other: Int, links: Int = 3) -> Bool {
  one == other
    or (links > 0 and @ties.any(((a, b)) => {
      (a == one and @are_related(b, other, links: links - 1))
        or (b == one and @are_related(a, other, links: links - 1))
    }))
}

fn Minutes.can_seat(self, asks: [Ask], free: [Int], bars_relatives: Bool) -> Bool {
  ask = asks.first() else return true
  free.any(who => {
    fits = match ask {
      :anyone => true
      :office(title) => @holds(who, title)
      :person(person) => person == who
    }

    rest = free.filter(it => it != who and not (bars_relatives and @are_related(it, who)))
    fits and @can_seat(asks[1..], rest, bars_relatives)
  })
}

fn Minutes.allow(self, amount: Int, people: [Int]) -> Bool {
  var at = @clauses.size - 1
  while @first_amount(at) > amount { at -= 1 }
  @clauses[at].ways.any(asks => @can_seat(asks, people, @clauses[at].bars_relatives))
}

fn Minutes.draft(self) -> Draft {
  officers = List.filled_by(names.size, at => Officer {
    id: "{at}",
    name: names[at],
    island: "Norra",
    offices: [0, 1].filter(title => @holds(at, title)).map(title => copy titles[title]),
  })

  ties = @ties
    .filter(((a, b)) => a != b)
    .map(((a, b)) => Tie { one: "{a}", kinship: :cousin, other: "{b}" })
  var instructions = List.filled_by(@clauses.size, at => @instruction(at))
  if @is_reversed { instructions.reverse() }
  Draft {
    details: Details { cooperative: "Five Boats" },
    committee: Committee { officers, ties },
    instructions,
  }
}

fn Minutes.instruction(self, at: Int) -> Instruction {
  (clause, first, next) = (@clauses[at], @first_amount(at), @first_amount(at + 1))
  limits = Limits {
    start: if clause.says_above { :above } else { :from },
    low: if clause.says_above { first - 1 } else { first },
    end: if at == @clauses.size - 1 {
      :no_limit
    } else if clause.says_below {
      :below
    } else {
      :up_to
    },
    high: if clause.says_below { next } else { next - 1 },
  }

  ways = clause.ways.map(asks => Way { seats: asks.map(seat_for) })
  Instruction { id: "{at}", limits, rule: Rule { ways, bars_relatives: clause.bars_relatives } }
}

fn seat_for(ask: Ask) -> Seat {
  match ask {
    :anyone => :anyone
    :office(title) => :office(titles[title])
    :person(person) => :person("{person}")
  }
}

// What the clerk reads under one band's heading.
data PrintedBand {
  letter: Text,
  first: Int,
  last: Int,
  groups: List<List<Int>>,
  examples: List<Text>,
}

fn read_money(text: Str) -> Int? { (try text.strip_prefix("$")).replace(",", "").to_int() }

fn read_people(text: Str) -> List<Int> {
  if text == "None" { return [] }
  text.split_text(" + ")
    .map(name => Int(names.find_where(it => it == name) else panic("no such officer")))
}

fn read_band(tab: BrowserTab, letter: Str) -> PrintedBand {
  section = "[aria-label=\"Band {letter}\"]"
  heading = tab.texts(css("{section} h3"))[0]
  amounts = heading.words().list().filter_map(read_money)
  has_no_limit = heading.ends_with("or more") or heading.ends_with("Any amount")
  PrintedBand {
    letter,
    first: amounts.first() else 1,
    last: if has_no_limit { Int.max_value() } else { amounts[amounts.size - 1] },
    groups: tab.texts(css("{section} .groups li")).map(read_people),
    examples: tab.texts(css("{section} tbody td")),
  }
}

fn subsets() -> List<List<Int>> {
  List.filled_by(32, bits => [0, 1, 2, 3, 4].filter(at => (bits >> at) & 1 == 1))
}

test "a clerk who follows the mandate pays just what the minutes allow" (minutes: Minutes) {
  set_time_limit(120s)
  tab = open_draft(minutes.draft(), "Mandate")
  firsts = List.filled_by(minutes.clauses.size, at => minutes.first_amount(at))
  if firsts.any(amount => not minutes.allow(amount, [0, 1, 2, 3, 4])) {
    expect tab.is_visible("The mandate can't be finished yet")
    return
  }

  bands = tab.texts(css(".band .letter")).map(text => read_band(tab, text.replace("Band ", "")))
  for amount in firsts + firsts[1..].map(first => first - 1) + [999_999] {
    found = bands.filter(band => band.first <= amount <= band.last)
    expect found.size == 1
    for people in subsets() {
      expect found[0].groups.any(group => group.all(it => people.has(it)))
        == minutes.allow(amount, people)
    }
  }

  for band in bands {
    for group in band.groups {
      for gone in group {
        expect not minutes.allow(band.first, group.filter(it => it != gone))
      }
    }

    answers = band.examples.chunks(4).map(row => copy row[2])
    expect answers.has("Pay") and answers.has("Refuse")
    for row in band.examples.chunks(4) {
      amount = read_money(row[0]) else panic("an example has no amount")
      expect band.first <= amount <= band.last
      expect row[2] == if minutes.allow(amount, read_people(row[1])) { "Pay" } else { "Refuse" }
    }
  }

  for person, listed in tab.texts(css(".signatories td:nth-child(4)")) {
    letters = bands.filter(band => band.groups.any(it => it.has(person))).map(it => copy it.letter)
    expect listed == if letters.is_empty() { "None" } else { letters.join(", ") }
  }
}
