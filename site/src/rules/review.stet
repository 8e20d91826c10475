// What a draft comes to: who can sign under each instruction, and what covers each amount.
import ./amounts { Span, Stretch, covering, divide, is_division }
import ./committee { Member, Officer }
import ./draft { Draft, Instruction }
import ./groups { smallest_groups }
import ./signing { Group, are_smallest, is_among, is_valid, satisfies, the_list_decides }

// An instruction, worked out. The form calls it by its `number`, which counts from 1.
pub data Band { key number: Int, instruction: Instruction, span: Span, groups: List<Group> }

pub type Review {
  pub readonly draft: Draft,
  pub readonly roster: List<Member>,
  pub readonly bands: List<Band>,
  pub readonly stretches: List<Stretch>,
}
  claim @bands.size == @draft.instructions.size
  claim every at, band in @bands {
    band.number == at + 1 and band.instruction == @draft.instructions[at]
  }
  claim every band in @bands { is_worked_out(@roster, band) }
  claim is_division(@bands.map(band => band.span), @stretches)

pub spec fn is_worked_out(roster: [Member], band: Band) -> Bool {
  band.span == band.instruction.limits.span()
    and are_smallest(roster, band.instruction.rule, band.groups)
}

pub fn Review.new(draft: Draft) -> Review {
  claim result.draft == draft and result.roster == draft.committee.roster()

  roster = draft.committee.roster()
  var bands = List<Band>()
  for at, instruction in draft.instructions {
    groups = smallest_groups(roster, instruction.rule)
    bands.push(Band { number: at + 1, instruction, span: instruction.limits.span(), groups })
  }

  stretches = divide(bands.map(band => band.span))
  Review { draft, roster, bands, stretches }
}

pub fn Review.officer(self, place: Int) -> read Officer { @roster[place].officer }

// The places in the roster of the officers who pass a test.
pub fn Review.people(self, test: fn(Int) -> Bool) -> List<Int> {
  List.filled_by(@roster.size, place => Int(place)).filter(test)
}

// What the branch should do with a payment. A band is given by its position in `bands`.
pub type Verdict = pay(band: Int, group: Group) | refuse(band: Int) | uncovered | overlapping

pub fn Review.decide(self, amount: Int, people: [Int]) -> Verdict {
  spec bands_with_amount = @bands.map(band => band.span).count(span => span.has(amount))
  claim (result is :uncovered) == (bands_with_amount == 0)
  claim (result is :overlapping) == (bands_with_amount > 1)
  claim if result is :pay(at, group) {
    @bands[at].span.has(amount)
      and is_among(group.signers, people)
      and is_valid(@roster, @bands[at].instruction.rule, group)
  }

  claim if result is :refuse(at) {
    @bands[at].span.has(amount) and not satisfies(@roster, @bands[at].instruction.rule, people)
  }

  found = covering(@bands.map(band => band.span), amount)
  if found.size > 1 { return :overlapping }
  at = found.first() else return :uncovered
  band = @bands[at]
  proof the_list_decides(@roster, band.instruction.rule, band.groups, people)
  group = band.groups.first_where(it => is_among(it.signers, people)) else return :refuse(at)
  :pay(at, group)
}
