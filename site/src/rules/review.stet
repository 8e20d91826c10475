// What a draft comes to: who can sign under each instruction, and what covers each amount.
import ./amounts { Span, Stretch, covering, divide, is_division }
import ./committee { Committee, Member, Officer, are_family, ids_differ, is_roster_of }
import ./draft { Draft, Instruction }
import ./groups { smallest_groups }
import ./payees { Payee, all_payees, anyone_else, are_payees_of }
import ./payments {
  all_count, are_stand_ins, calls_for_stand_in, fills_stand_in, stands_aside, the_ways_decide,
  can_pay, is_valid_for, stand_in_groups, terms_for, the_payees_groups_decide,
}
import ./signing {
  Aside, Group, Rule, Way, is_seated, are_smallest, is_among, is_valid, may_fill, satisfies,
  the_list_decides,
}
import ./spellings {
  are_alike, has_one_spelling, is_exact, is_exact_in, is_exact_in_way, rules_are_alike,
  officers_are_alike, ways_are_alike, with_one_spelling,
}

part review_proof

// An instruction, worked out. The form calls it by its `number`, which counts from 1. Its
// `groups` can pay anyone else, and `terms_for` finds which of them, or of `stand_ins`, can pay a
// payee.
pub data Band {
  key number: Int,
  instruction: Instruction,
  span: Span,
  groups: List<Group>,
  stand_ins: List<Group>,
}

pub type Review {
  pub readonly draft: Draft,
  pub readonly roster: List<Member>,
  pub readonly payees: List<Payee>,
  pub readonly bands: List<Band>,
  pub readonly stretches: List<Stretch>,
}
  claim has_one_spelling(@draft)
  claim is_roster_of(@draft.committee, @roster)
  claim are_payees_of(@draft, @payees)
  claim @bands.size == @draft.instructions.size
  claim every at, band in @bands {
    band.number == at + 1 and band.instruction == @draft.instructions[at]
  }
  claim every band in @bands { is_worked_out(@roster, band) }
  claim is_division(@bands.map(band => band.span), @stretches)

pub spec fn is_worked_out(roster: [Member], band: Band) -> Bool {
  band.span == band.instruction.limits.span()
    and are_smallest(roster, band.instruction.rule, band.groups)
    and are_stand_ins(roster, band.instruction.rule, band.stand_ins)
}

pub fn work_out(roster: [Member], number: Int, instruction: Instruction) -> Band {
  claim result.number == number and result.instruction == instruction
  claim is_worked_out(roster, result)

  Band {
    number,
    instruction,
    span: instruction.limits.span(),
    groups: smallest_groups(roster, instruction.rule),
    stand_ins: stand_in_groups(roster, instruction.rule),
  }
}

pub fn Review.new(entered: Draft) -> Review {
  claim are_alike(entered, result.draft) and result.roster == result.draft.committee.roster()

  draft = with_one_spelling(entered)
  roster = draft.committee.roster()
  var bands = List<Band>()
  for at, instruction in draft.instructions { bands.push(work_out(roster, at + 1, instruction)) }

  stretches = divide(bands.map(band => band.span))
  Review { draft, roster, payees: all_payees(draft), bands, stretches }
}

pub fn Review.officer(self, place: Int) -> read Officer { @roster[place].officer }

pub fn Review.names_at(self, places: [Int]) -> List<Text> {
  places.map(place => Text(@officer(place).name))
}

// The places in the roster of the officers who pass a test.
pub fn Review.people(self, test: fn(Int) -> Bool) -> List<Int> {
  List.filled_by(@roster.size, place => Int(place)).filter(test)
}

// What the branch should do with a payment. A band is given by its position in `bands`.
pub type Verdict = pay(band: Int, group: Group) | refuse(band: Int) | uncovered | overlapping

pub fn Review.decide(self, amount: Int, people: [Int], payee: Payee = anyone_else) -> Verdict {
  spec bands_with_amount = @bands.map(band => band.span).count(span => span.has(amount))
  claim (result is :uncovered) == (bands_with_amount == 0)
  claim (result is :overlapping) == (bands_with_amount > 1)
  claim if result is :pay(at, group) {
    @bands[at].span.has(amount)
      and is_among(group.signers, people)
      and is_valid_for(@roster, @bands[at].instruction.rule, payee, group)
  }

  claim if result is :refuse(at) {
    @bands[at].span.has(amount) and not can_pay(@roster, @bands[at].instruction.rule, payee, people)
  }

  found = covering(@bands.map(band => band.span), amount)
  if found.size > 1 { return :overlapping }
  at = found.first() else return :uncovered
  terms = terms_for(@roster, @bands[at], payee)
  proof the_payees_groups_decide(@roster, @bands[at], payee, terms.groups, people)
  group = terms.groups.first_where(it => is_among(it.signers, people)) else return :refuse(at)
  :pay(at, group)
}

// Which of its spellings an island or an office has never changes who can sign.
pub proof fn spelling_changes_no_signers(one: Review, other: Review, at: Int, people: [Int]) {
  require are_alike(one.draft, other.draft) and 0 <= at < one.bands.size
  claim if satisfies(one.roster, one.bands[at].instruction.rule, people) {
    satisfies(other.roster, other.bands[at].instruction.rule, people)
  }

  each_group_has_its_like(one, other, at)
}

// Nor does it change who can pay a payee.
pub proof fn spelling_changes_no_payers(
  one: Review,
  other: Review,
  at: Int,
  payee: Payee,
  people: [Int],
) {
  require are_alike(one.draft, other.draft) and 0 <= at < one.bands.size
  claim if can_pay(one.roster, one.bands[at].instruction.rule, payee, people) {
    can_pay(other.roster, other.bands[at].instruction.rule, payee, people)
  }

  likeness_is_mutual(one.draft, other.draft)
  the_same_stand_aside(one, other, at, payee)
  each_group_has_its_like(one, other, at)
  each_group_has_its_like(other, one, at)
  prove calls_for_stand_in(one.roster, one.bands[at].instruction.rule, payee)
    == calls_for_stand_in(other.roster, other.bands[at].instruction.rule, payee)
}

// Money leaves only as the secretary's own entries allow. This names nothing that's worked out from
// them, and none of the helpers that the search for groups shares with its claims.
pub proof fn a_payment_follows_the_draft(review: Review, amount: Int, people: [Int]) {
  claim if review.decide(amount, people) is :pay(at, group) {
    0 <= at < review.draft.instructions.size
      and review.draft.instructions[at].limits.include(amount)
      and is_signed(review.draft.committee, review.draft.instructions[at].rule, group, people)
  }

  ids_differ(review.draft.committee)
  prove every band in review.bands {
    not calls_for_stand_in(review.roster, band.instruction.rule, anyone_else)
  }
}

// The same for a payment to a payee, which may be made on the stand-in. None of the signatures that
// it's made on is that of someone with an interest.
pub proof fn nobody_pays_their_own(review: Review, amount: Int, people: [Int], payee: Payee) {
  spec (committee, instructions) = (review.draft.committee, review.draft.instructions)
  claim if review.decide(amount, people, payee: payee) is :pay(at, group) {
    0 <= at < instructions.size
      and instructions[at].limits.include(amount)
      and instructions[at].rule.offers(group.way)
      and fills_each_seat(committee, instructions[at].rule, group, people)
      and every signer in group.signers {
        not has_interest(committee, instructions[at].rule.aside, payee, committee.officers[signer])
      }
  }

  ids_differ(review.draft.committee)
}

pub spec fn has_interest(
  committee: Committee,
  aside: Aside,
  payee: Payee,
  officer: Officer,
) -> Bool {
  (aside != :nobody and payee.connections.has(officer.id))
    or (aside == :families and any other in committee.officers {
      payee.connections.has(other.id) and are_family(committee.ties, other.id, officer.id)
    })
}

// A payment gets the same answer with and without the signature of someone who stands aside.
pub proof fn standing_aside_counts_for_nothing(
  review: Review,
  amount: Int,
  people: [Int],
  payee: Payee,
  person: Int,
) {
  require 0 <= person < review.roster.size
  require every it in review.draft.instructions {
    if it.limits.include(amount) {
      has_interest(
        review.draft.committee,
        it.rule.aside,
        payee,
        review.draft.committee.officers[person],
      )
    }
  }

  claim are_the_same(
    review.decide(amount, people, payee: payee),
    review.decide(amount, people.filter(it => it != person), payee: payee),
  )

  prove every band in review.bands {
    if band.span.has(amount) {
      stands_aside(review.roster, band.instruction.rule, payee, person)
    }
  }
}

// Two drafts that differ only in their payees, who stands aside and their stand-ins give anyone
// else the same answer.
pub proof fn anyone_else_is_paid_as_before(one: Review, other: Review, amount: Int, people: [Int]) {
  require one.roster == other.roster and one.bands.size == other.bands.size
  require every at, it in one.draft.instructions {
    it.limits == other.draft.instructions[at].limits
      and it.rule.ways == other.draft.instructions[at].rule.ways
      and it.rule.bars_relatives == other.draft.instructions[at].rule.bars_relatives
  }

  claim are_the_same(one.decide(amount, people), other.decide(amount, people))

  prove one.bands.map(band => band.span) == other.bands.map(band => band.span)
  prove every at, band in one.bands {
    can_pay(one.roster, band.instruction.rule, anyone_else, people)
      == can_pay(other.roster, other.bands[at].instruction.rule, anyone_else, people)
  } by {
    the_ways_decide(one.roster, band.instruction.rule, anyone_else)
    the_ways_decide(other.roster, other.bands[at].instruction.rule, anyone_else)
  }
}

pub spec fn are_the_same(one: Verdict, other: Verdict) -> Bool {
  match (one, other) {
    (:pay(_, _), :pay(_, _)) | (:refuse(_), :refuse(_)) => true
    else => one == other
  }
}

pub spec fn is_signed(committee: Committee, rule: Rule, group: Group, people: [Int]) -> Bool {
  rule.ways.has(group.way) and fills_each_seat(committee, rule, group, people)
}

// Each seat has the signature of a different officer who may give it, and barred relatives don't
// sign together.
pub spec fn fills_each_seat(committee: Committee, rule: Rule, group: Group, people: [Int]) -> Bool {
  (officers, signers) = (committee.officers, group.signers)
  signers.size == group.way.seats.size
    and (every signer in signers { people.has(signer) and 0 <= signer < officers.size })
    and (every at, seat in group.way.seats {
      (if seat is :office(title) { officers[signers[at]].offices.has(title) })
        and (if seat is :person(id) { officers[signers[at]].id == id })
    })
    and every later, one in signers {
      every earlier in 0..later {
        officers[one].id != officers[signers[earlier]].id
          and if rule.bars_relatives {
            not are_family(committee.ties, officers[one].id, officers[signers[earlier]].id)
          }
      }
    }
}
