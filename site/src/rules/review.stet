// What a draft comes to: who can sign under each instruction, and what covers each amount.
import ./amounts { Span, Stretch, covering, divide, is_division }
import ./committee { Committee, Member, Officer, are_family, ids_differ, is_roster_of }
import ./draft { Draft, Instruction }
import ./groups { smallest_groups }
import ./names { is_same_name }
import ./payees { Payee, all_payees, are_payees_of }
import ./payments {
  anyone_else, are_stand_ins, can_pay, is_valid_for, stand_in_groups, terms_for, the_terms_decide,
}
import ./signing {
  Group, Rule, are_smallest, is_among, is_valid, may_fill, satisfies, the_list_decides,
}
import ./spellings {
  are_alike, has_one_spelling, is_exact, is_exact_in, officers_are_alike, ways_are_alike,
  with_one_spelling,
}

part review_proof

// An instruction, worked out. The form calls it by its `number`, which counts from 1. Its
// `groups` can pay anyone else, and `terms_for` finds which of them, or of `stand_ins`, can pay a
// payee.
pub data Band {
  key number: Int,
  instruction: Instruction,
  span: Span,
  groups: List<Group>,
  stand_ins: List<Group>,
}

pub type Review {
  pub readonly draft: Draft,
  pub readonly roster: List<Member>,
  pub readonly payees: List<Payee>,
  pub readonly bands: List<Band>,
  pub readonly stretches: List<Stretch>,
}
  claim has_one_spelling(@draft)
  claim is_roster_of(@draft.committee, @roster)
  claim are_payees_of(@draft, @payees)
  claim @bands.size == @draft.instructions.size
  claim every at, band in @bands {
    band.number == at + 1 and band.instruction == @draft.instructions[at]
  }
  claim every band in @bands { is_worked_out(@roster, band) }
  claim is_division(@bands.map(band => band.span), @stretches)

pub spec fn is_worked_out(roster: [Member], band: Band) -> Bool {
  band.span == band.instruction.limits.span()
    and are_smallest(roster, band.instruction.rule, band.groups)
    and are_stand_ins(roster, band.instruction.rule, band.stand_ins)
}

pub fn work_out(roster: [Member], number: Int, instruction: Instruction) -> Band {
  claim result.number == number and result.instruction == instruction
  claim is_worked_out(roster, result)

  Band {
    number,
    instruction,
    span: instruction.limits.span(),
    groups: smallest_groups(roster, instruction.rule),
    stand_ins: stand_in_groups(roster, instruction.rule),
  }
}

pub fn Review.new(entered: Draft) -> Review {
  claim are_alike(entered, result.draft) and result.roster == result.draft.committee.roster()

  draft = with_one_spelling(entered)
  roster = draft.committee.roster()
  var bands = List<Band>()
  for at, instruction in draft.instructions { bands.push(work_out(roster, at + 1, instruction)) }

  stretches = divide(bands.map(band => band.span))
  Review { draft, roster, payees: all_payees(draft), bands, stretches }
}

pub fn Review.officer(self, place: Int) -> read Officer { @roster[place].officer }

// The places in the roster of the officers who pass a test.
pub fn Review.people(self, test: fn(Int) -> Bool) -> List<Int> {
  List.filled_by(@roster.size, place => Int(place)).filter(test)
}

// What the branch should do with a payment. A band is given by its position in `bands`.
pub type Verdict = pay(band: Int, group: Group) | refuse(band: Int) | uncovered | overlapping

pub fn Review.decide(self, amount: Int, people: [Int], payee: Payee = anyone_else) -> Verdict {
  spec bands_with_amount = @bands.map(band => band.span).count(span => span.has(amount))
  claim (result is :uncovered) == (bands_with_amount == 0)
  claim (result is :overlapping) == (bands_with_amount > 1)
  claim if result is :pay(at, group) {
    @bands[at].span.has(amount)
      and is_among(group.signers, people)
      and is_valid_for(@roster, @bands[at].instruction.rule, payee, group)
  }

  claim if result is :refuse(at) {
    @bands[at].span.has(amount) and not can_pay(@roster, @bands[at].instruction.rule, payee, people)
  }

  found = covering(@bands.map(band => band.span), amount)
  if found.size > 1 { return :overlapping }
  at = found.first() else return :uncovered
  terms = terms_for(@roster, @bands[at], payee)
  proof the_terms_decide(@roster, @bands[at], payee, terms, people)
  group = terms.groups.first_where(it => is_among(it.signers, people)) else return :refuse(at)
  :pay(at, group)
}

// Which of its spellings an island or an office has never changes who can sign.
pub proof fn spelling_changes_no_signers(one: Review, other: Review, at: Int, people: [Int]) {
  require are_alike(one.draft, other.draft) and 0 <= at < one.bands.size
  claim if satisfies(one.roster, one.bands[at].instruction.rule, people) {
    satisfies(other.roster, other.bands[at].instruction.rule, people)
  }

  (rule, other_rule) = (one.bands[at].instruction.rule, other.bands[at].instruction.rule)
  the_list_decides(one.roster, rule, one.bands[at].groups, people)
  if one.bands[at].groups.first_where(it => is_among(it.signers, people)) is some(group)
      and rule.ways.find(group.way) is some(way) {
    other_way = other_rule.ways[way]
    prove ways_are_alike(group.way, other_way)
    prove is_valid(one.roster, rule, group)
    prove every seat in 0..group.signers.size {
      may_fill(other.roster[group.signers[seat]].officer, other_way.seats[seat])
    } by {
      fills_the_same_seat(one, other, at, way, seat, group.signers[seat])
    }

    families_are_the_same(one, other)
    prove is_valid(other.roster, other_rule, Group { ..group, way: other_way })
  }
}

// Money leaves only as the secretary's own entries allow. This names nothing that's worked out from
// them, and none of the helpers that the search for groups shares with its claims.
pub proof fn a_payment_follows_the_draft(review: Review, amount: Int, people: [Int]) {
  claim if review.decide(amount, people) is :pay(at, group) {
    0 <= at < review.draft.instructions.size
      and review.draft.instructions[at].limits.include(amount)
      and is_signed(review.draft.committee, review.draft.instructions[at].rule, group, people)
  }

  ids_differ(review.draft.committee)
}

// Each seat has the signature of a different officer who may give it, and barred relatives don't
// sign together.
pub spec fn is_signed(committee: Committee, rule: Rule, group: Group, people: [Int]) -> Bool {
  (officers, signers) = (committee.officers, group.signers)
  rule.ways.has(group.way)
    and signers.size == group.way.seats.size
    and (every signer in signers { people.has(signer) and 0 <= signer < officers.size })
    and (every at, seat in group.way.seats {
      (if seat is :office(title) { officers[signers[at]].offices.has(title) })
        and (if seat is :person(id) { officers[signers[at]].id == id })
    })
    and every later, one in signers {
      every earlier in 0..later {
        officers[one].id != officers[signers[earlier]].id
          and if rule.bars_relatives {
            not are_family(committee.ties, officers[one].id, officers[signers[earlier]].id)
          }
      }
    }
}
