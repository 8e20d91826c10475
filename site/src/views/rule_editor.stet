// The controls for an instruction's ways of signing, in which each choice is one signature.
// Ways and seats can be alike, so each is keyed by its place and by how many there are. When one is
// removed the next gets a new button, which the rest of a double click can't press.
import icons { Icon }
import widgets/toasts
import ../form
import ../rules/instructions { any_two }
import ../rules/names { distinct }
import ../rules/officers { held_offices }
import ../rules/signing { Aside, Rule, Seat, Way, max_seats, max_ways }
import ../words

pub view RuleEditor(rule: Rule, on.set: Rule) {
  fn set_ways(ways: List<Way>) { on.set(Rule { ..rule, ways }) }

  fn set_way(at: Int, seats: List<Seat>) {
    var ways = copy rule.ways
    if seats.is_empty() { _ = ways.remove(at) } else { ways[at] = Way { seats } }
    set_ways(ways)
  }

  <div class="ways" tabindex="-1">
    for at, way in rule.ways key (at, rule.ways.size) {
      <WayEditor
        lead={if at == 0 { "Signed by" } else { "or by" }}
        name="way {at + 1}"
        seats={way.seats}
        is_only={rule.ways.size == 1}
        on.set={set_way(at, value)}
      />
    }
    <div class="row more">
      <button
        class="ghost small"
        disabled={rule.ways.size >= max_ways}
        on.click={set_ways(rule.ways + [any_two()])}
      >
        <Icon name={icons.split}/>"Another way to sign"
      </button>
      <label>
        <input
          type="checkbox"
          checked={rule.bars_relatives}
          on.change={on.set(Rule { ..rule, bars_relatives: checked })}
        />
        "Relatives may not sign together"
      </label>
    </div>
    <AsideEditor rule={rule} on.set={on.set(value)}/>
  </div>
}

view AsideEditor(rule: Rule, on.set: Rule) {
  fn set_stand_in(seats: List<Seat>) {
    on.set(Rule { ..rule, stand_in: if seats.is_empty() { none } else { Way { seats } } })
  }

  fn set_aside(aside: Aside) {
    if aside == :nobody and rule.stand_in is not none {
      toasts.show("With nobody standing aside, the stand-in has gone too. Undo will bring it back.")
    }

    on.set(Rule { ..rule, aside, stand_in: if aside == :nobody { none } else { rule.stand_in } })
  }

  <div class="way">
    <span class="lead">"For payees"</span>
    <div class="sentence aside">
      <select aria-label="Who stands aside" value={rule.aside} on.change={set_aside(value)}>
        for aside in Aside.all { <option value={aside.name}>{aside.label}</option> }
      </select>
      if rule.aside == :nobody { "stands aside" } else { "stand aside" }
      if rule.aside != :nobody and rule.stand_in is none {
        <button class="ghost small" on.click={set_stand_in(any_two().seats)}>
          <Icon name={icons.plus}/>"Add a stand-in"
        </button>
      }
    </div>
  </div>
  if rule.stand_in is some(way) {
    <WayEditor
      lead="Stand-in"
      name="the stand-in"
      seats={way.seats}
      is_only={false}
      on.set={set_stand_in(value)}
    />
    <small class="muted hint">
      "It applies only to a payee for whom standing aside leaves no group."
    </small>
  }
}

// Removing a way's last seat removes the way, unless it's the only one.
view WayEditor(lead: Str, name: Str, seats: List<Seat>, is_only: Bool, on.set: List<Seat>) {
  fn splice(at: Int, with_seats: List<Seat>) {
    on.set(seats[..at].list() + with_seats + seats[at + 1..])
  }

  <div class="way">
    <span class="lead">{lead}</span>
    <div class="sentence">
      for at, seat in seats key (at, seats.size) {
        place = "signature {at + 1} of {name}"
        <span class="seat">
          if at > 0 { <span class="muted">"plus"</span> }
          <SeatChoice label="Who gives {place}" seat={seat} on.set={splice(at, [value])}/>
          if seats.size > 1 or not is_only {
            <button class="ghost icon small" aria-label="Remove {place}" on.click={splice(at, [])}>
              <Icon name={icons.x}/>
            </button>
          }
        </span>
      }
      if seats.size < max_seats {
        <button
          class="ghost small"
          aria-label="Add a signature to {name}"
          on.click={on.set(seats + [Seat.anyone])}
        >
          <Icon name={icons.plus}/>"Signature"
        </button>
      }
    </div>
  </div>
}

view SeatChoice(label: Str, seat: Seat, on.set: Seat) {
  live choices = seat_choices(seat)

  <select aria-label={label} value={@choices.find(seat) else 0} on.change={on.set(@choices[value])}>
    for at, choice in @choices key at { <option value={at}>{seat_label(choice)}</option> }
  </select>
}

// The seat's own choice is offered even if it names someone who has gone. Vacant offices are
// sorted, since the arrow keys would go round in circles if choosing one could change their order.
fn seat_choices(current: Seat) -> List<Seat> {
  var choices: List<Seat> = [:anyone]
  titles = distinct(held_offices(form.draft) + form.offices.sorted())
  for title in titles { choices.push(:office(title)) }
  for officer in form.draft.committee.officers { choices.push(:person(officer.id)) }
  if not choices.has(current) { choices.push(current) }
  choices
}

fn seat_label(seat: Seat) -> Text {
  label = words.seat(form.draft.committee, seat)
  if seat is :office(title) and not held_offices(form.draft).has(title) {
    "{label} (vacant)"
  } else {
    label
  }
}
