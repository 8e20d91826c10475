// The third part of the form: a payment to try, with the answer that the branch would give.
import icons { Icon }
import ../direction { isolated }
import ../form
import ../rules/figures { read_amount }
import ../rules/payees { anyone_else }
import ../rules/payments { terms_for }
import ../rules/review { Verdict }
import ../verdicts
import ../words
import ./chart { Chart, Marker }

var typed_amount = "2,500"

// These are ids, since an officer's place changes when another is removed.
var signed = List<Text>()
var payee_id: Text? = none

live amount = read_amount(form.draft.details.currency, @typed_amount)
live people = form.review.people(place => @signed.has(form.review.officer(place).id))
live payee_at = form.review.payees.find_where(it => @payee_id == it.id)
live payee = if @payee_at is some(at) { form.review.payees[at] } else { anyone_else }

// A payee who is removed stays unchosen, even if Undo brings them back.
task forget_removed_payee {
  run while @payee_id is not none and @payee_at is none

  @payee_id = none
}

fn toggle(id: Str) {
  if @signed.has(id) { @signed.retain(other => other != id) } else { @signed.push(id) }
}

pub view Trial() {
  <section class="sheet">
    <hgroup>
      <h2>"Would the branch pay it?"</h2>
      <p>"Enter an amount, choose who is paid, and pick the officers who sign."</p>
    </hgroup>
    <Cheque/>
    if form.review.roster.is_empty() {
      <p class="empty">"Add some officers first."</p>
    } else {
      <Chart>
        view person(place) {
          officer = form.draft.committee.officers.get(place) else return
          <button
            class="plain signer"
            aria-label={officer.name}
            aria-pressed={@signed.has(officer.id)}
            on.click={toggle(officer.id)}
          >
            <Marker place={place}/>
            <span class="tick"><Icon name={icons.check}/></span>
          </button>
        }
      </Chart>
    }
  </section>
}

view Cheque() {
  <div class="cheque">
    <div class="top">
      <strong>{isolated(form.draft.details.cooperative)}</strong>
      <span class="input amount">
        <span aria-hidden="true">{form.draft.details.currency}</span>
        <input
          aria-label="Amount"
          inputmode="numeric"
          autocomplete="off"
          value={edit @typed_amount}
        />
      </span>
    </div>
    <PayTo/>
    <div class="lines">
      <ul aria-label="Signatures">
        for place in @people { <li>{words.officer_at(form.review, place)}</li> }
      </ul>
      if not @people.is_empty() {
        <button class="link" on.click={@signed = []}>"Clear signatures"</button>
      }
    </div>
    <div class="answer" role="status">
      if @amount is some(paid) and paid >= 1 {
        <Answer verdict={form.review.decide(paid, @people, payee: @payee)}/>
      } else {
        <p>"Enter a whole amount of 1 or more, in up to 12 figures."</p>
      }
    </div>
  </div>
}

// The choices go by position, since a payee can have any name and any id.
view PayTo() {
  fn choose(at: Int) { @payee_id = form.review.payees.get(at)?.id }

  <label class="sentence">
    "Pay to"
    <select
      aria-label="Pay to"
      value={if @payee_at is some(at) { Int(at) } else { -1 }}
      on.change={choose(value)}
    >
      <option value={-1}>{anyone_else.name}</option>
      for at, it in form.review.payees key at {
        <option value={at}>{isolated(it.name)}</option>
      }
    </select>
  </label>
}

view Answer(verdict: Verdict) {
  <strong class="stamp" class.paid={verdict is :pay(_, _)}>{verdicts.heading(verdict)}</strong>
  <div>
    <p>{verdicts.explain(form.review, verdict, @people, payee: @payee)}</p>
    if verdict is :pay(at, _) | :refuse(at) and form.review.bands.get(at) is some(band) {
      <small class="muted">
        "Instruction {band.number} asks for {words.rule(form.draft.committee, band.instruction.rule)}."
        if terms_for(form.review.roster, band, @payee).stand_in is some(way) {
          " Its stand-in is {words.way(form.draft.committee, way)}."
        }
      </small>
    }
  </div>
}
