// The second part of the form: what the committee has decided, an instruction at a time.
import icons { Icon }
import page
import widgets/toasts
import ../form
import ../rules/amounts { End, Limits, Start, max_limit }
import ../rules/draft { max_instructions }
import ../rules/instructions { add_instruction, set_end }
import ../rules/names { capitalized }
import ../rules/review { Band }
import ../steps
import ../words
import ./amount_field { AmountField }
import ./group_list { GroupList }
import ./ladder { Ladder }
import ./rule_editor { RuleEditor }

pub view Instructions() {
  live is_full = form.draft.instructions.size >= max_instructions

  <Ladder/>
  for band in form.review.bands key band.instruction.id { <InstructionCard band={band}/> }
  <div class="row">
    <button class="primary" id="add-instruction" disabled={@is_full} on.click={add()}>
      <Icon name={icons.plus}/>"Add instruction"
    </button>
    if @is_full {
      <span class="muted">"The form has room for {max_instructions} instructions."</span>
    }
  </div>
}

fn add() {
  id = page.uuid()
  var shortened: Int? = none
  form.change((edit draft) => shortened = add_instruction(edit draft, id)) catch no_room {
    highest = words.money(form.draft.details.currency, max_limit)
    toasts.show(
      "There's no room for another instruction. Instruction {no_room.at + 1} already starts above {highest}, which is the highest that a limit can be.",
      kind: :error,
    )
    return
  }

  if shortened is some(at) {
    amounts = words.span(form.draft.details.currency, form.review.bands[at].span)
    toasts.show("To make room, instruction {at + 1} now covers {amounts}.")
  }

  if form.draft.instructions.find_where(it => it.id == id) is some(at) {
    steps.show_instruction(at + 1)
  }
}

view InstructionCard(band: Band) {
  live id = band.instruction.id

  fn remove() {
    removed = copy @id
    form.change((edit draft) => draft.instructions.retain(it => it.id != removed))
    Window.focus("add-instruction")
  }

  <section
    class="sheet instruction"
    id="instruction-{band.number}"
    tabindex="-1"
    aria-label="Instruction {band.number}"
  >
    <header>
      <hgroup>
        <p class="eyebrow">"Instruction {band.number}"</p>
        <h2>{capitalized(words.span(form.draft.details.currency, band.span))}</h2>
      </hgroup>
      <button class="ghost icon" aria-label="Remove instruction {band.number}" on.click={remove()}>
        <Icon name={icons.trash_2}/>
      </button>
    </header>
    <LimitsEditor
      id={@id}
      limits={band.instruction.limits}
      on.set={form.change_instruction(@id, (edit it) => it.limits = copy value)}
    />
    <RuleEditor
      rule={band.instruction.rule}
      on.set={form.change_instruction(@id, (edit it) => it.rule = copy value)}
    />
    <GroupList band={band}/>
  </section>
}

view LimitsEditor(id: Str, limits: Limits, on.set: Limits) {
  fn choose_end(end: End) {
    var changed = copy limits
    set_end(edit changed, end)
    on.set(changed)
  }

  <div class="way">
    <span class="lead">"Payments"</span>
    <div class="sentence">
      <span class="limit">
        <select
          aria-label="Kind of lower limit"
          value={limits.start}
          on.change={on.set(Limits { ..limits, start: value })}
        >
          for start in Start.all { <option value={start.name}>{start.label}</option> }
        </select>
        <AmountField label="Lower limit" field={:lower_limit(id)} amount={limits.low}/>
      </span>
      <span class="limit">
        <select aria-label="Kind of upper limit" value={limits.end} on.change={choose_end(value)}>
          for end in End.all { <option value={end.name}>{end.label}</option> }
        </select>
        if limits.end != :no_limit {
          <AmountField label="Upper limit" field={:upper_limit(id)} amount={limits.high}/>
        }
      </span>
    </div>
  </div>
}
