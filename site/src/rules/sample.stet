// The cooperative that a first visit shows. Its instructions sound sensible, but leave a gap at
// £500, and get three warnings: one family, a shortcut and a boat. The people and the islands are
// invented.
import ./amounts { Limits }
import ./committee { Committee, Name, Officer, Tie }
import ./draft { Details, Draft, Instruction }
import ./signing { Rule, Seat, Way }

const chair = Seat.office("Chair")
const treasurer = Seat.office("Treasurer")
const secretary = Seat.office("Secretary")
const member = Seat.office("Committee member")

pub fn sample() -> Draft {
  Draft {
    details: Details {
      cooperative: "Three Sounds Fishing Cooperative",
      bank: "Northern Isles Bank",
      account: "4410 2287",
      currency: "£",
      home_island: "Haldersay",
    },
    committee: Committee { officers: officers(), ties: ties() },
    instructions: instructions(),
  }
}

fn officers() -> List<Officer> {
  [
    officer("Morag Isbister", "Haldersay", ["Chair", "Committee member"]),
    officer("Erlend Tait", "Norra", ["Treasurer", "Committee member"]),
    officer("Inga Isbister", "Haldersay", ["Secretary"]),
    officer("Magnus Tait", "Norra", ["Committee member"]),
    officer("Priya Nair", "Haldersay", ["Committee member"]),
    officer("Callum Reid", "Selkie Holm", ["Committee member"]),
  ]
}

fn officer(name: Name, island: Name, offices: List<Text>) -> Officer {
  Officer { id: name, name, island, offices }
}

fn ties() -> List<Tie> {
  [
    Tie { one: "Morag Isbister", kinship: :parent, other: "Inga Isbister" },
    Tie { one: "Erlend Tait", kinship: :sibling, other: "Magnus Tait" },
  ]
}

fn instructions() -> List<Instruction> {
  [
    Instruction {
      id: "day-to-day",
      limits: Limits { start: :from, low: 1, end: :below, high: 500 },
      rule: either([[treasurer], [secretary]]),
    },
    Instruction {
      id: "fuel-and-ice",
      limits: Limits { start: :above, low: 500, end: :up_to, high: 5000 },
      rule: either([[treasurer, member], [chair, secretary]]),
    },
    Instruction {
      id: "gear",
      limits: Limits { start: :above, low: 5000, end: :up_to, high: 20_000 },
      rule: either([[treasurer, member, member], [chair, secretary, member]]),
    },
    Instruction {
      id: "boats",
      limits: Limits { start: :above, low: 20_000, end: :no_limit, high: 100_000 },
      rule: either([[chair, treasurer]]),
    },
  ]
}

fn either(ways: List<List<Seat>>) -> Rule {
  Rule { ways: ways.map(seats => Way { seats }), bars_relatives: false }
}
