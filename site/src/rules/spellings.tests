import ./amounts { Limits }
import ./mandate { find_blockers }
import ./review { Review }
import ./sample { sample }
import ./warnings { find_warnings }

// Each row is one name. It serves for an island and for an office, which mustn't be confused.
const spelled: List<List<Name>> = [
  ["Vava'u", "Vava’u", "vavaʻu"],
  ["Ice plant", "Ice Plant", "ice\u{a0}plant "],
  ["Vice-chair", "VICE–CHAIR", "Vice-\u{200b}chair"],
]

type Trio = Int where 0 <= it <= 2
data Word { name: Trio, spelling: Trio }
type Words = List<Word> where 1 <= it.size <= 2
data Person { island: Word, offices: Words }
type People = List<Person> where 2 <= it.size <= 5
type Ways = List<Words> where 1 <= it.size <= 2
data Sketch { home: Word?, people: People, lower: Ways, higher: Ways, stand_in: Words? = none }

fn as_drawn(word: Word) -> Name { spelled[word.name][word.spelling] }

fn Sketch.draft(self, spell: fn(Word) -> Name) -> Draft {
  officers = List.filled_by(@people.size, at => Officer {
    id: "{at}",
    name: "Officer {at}",
    island: spell(@people[at].island),
    offices: distinct(@people[at].offices.map(word => Text(spell(word)))),
  })

  rules = [@lower, @higher].map(ways => Rule {
    ways: ways.map(words => Way { seats: words.map(word => Seat.office(spell(word))) }),
    bars_relatives: false,
    aside: if @stand_in is none { :nobody } else { :connected },
    stand_in: @stand_in.map(words => Way { seats: words.map(word => Seat.office(spell(word))) }),
  })

  limits = [
    Limits { start: :from, low: 1, end: :up_to, high: 500 },
    Limits { start: :above, low: 500, end: :no_limit, high: 0 },
  ]

  Draft {
    details: Details {
      cooperative: "Five Boats",
      home_island: if @home is some(word) { spell(word) } else { "" },
    },
    committee: Committee { officers },
    instructions: List.filled_by(2, at => Instruction {
      id: "{at}",
      limits: limits[at],
      rule: rules[at],
    }),
  }
}

fn signers(review: Review) -> List<List<List<Int>>> {
  review.bands.map(band => band.groups.map(group => group.signers))
}

test "no choice of spellings changes who can sign, or what's found" (sketch: Sketch) {
  mixed = Review(sketch.draft(as_drawn))
  plain = Review(sketch.draft(word => copy spelled[word.name][0]))
  expect signers(mixed) == signers(plain)
  expect find_warnings(mixed) == find_warnings(plain)
  expect find_blockers(mixed) == find_blockers(plain)
  expect mixed.draft.islands().size == plain.draft.islands().size
}

test "each is spelled as its first officer has it, or else as its first instruction does" {
  (island, held, vacant) = (0, 1, 2)
  sketch = Sketch {
    home: Word { name: island, spelling: 0 },
    people: [2, 1].map(spelling => Person {
      island: Word { name: island, spelling },
      offices: [Word { name: held, spelling: spelling - 1 }, Word { name: held, spelling }],
    }),
    lower: [[Word { name: held, spelling: 0 }, Word { name: vacant, spelling: 1 }]],
    higher: [[Word { name: vacant, spelling: 0 }]],
  }

  draft = with_one_spelling(sketch.draft(as_drawn))
  expect draft.islands() == ["vavaʻu"]
  expect offices_in(draft) == ["Ice Plant", "Ice Plant", "Ice Plant", "VICE–CHAIR", "VICE–CHAIR"]
}

test "a blank home island has no spelling to correct, and takes the one in use" {
  var draft = sample()
  draft.details.home_island = ""
  set_home_island(edit draft, "HALDERSAY")
  expect draft == sample()
  set_home_island(edit draft, "")
  expect draft.details.home_island == ""
}
