// The relationships between officers, listed by family.
import icons { Icon }
import ../direction { isolated }
import ../form
import ../rules/committee { Kinship, Tie, shared_families }
import ../rules/officers { add_tie }
import ../words
import ./chart { FamilyBadge }

pub view Families() {
  live committee = form.draft.committee

  <section class="sheet">
    <hgroup>
      <h2>"Who is related?"</h2>
      <p>"A relative's relative counts as family too."</p>
    </hgroup>
    <div class="ties" tabindex="-1">
      for family, places in shared_families(form.review.roster) key family {
        <div class="family-row">
          <FamilyBadge family={family}/>
          <ul>
            // A row that moves up gets a new button, which the rest of a double click can't press.
            for at, tie in @committee.ties key (at, tie) {
              if places.any(place => form.review.officer(place).id == tie.one) {
                <TieRow tie={tie}/>
              }
            }
          </ul>
        </div>
      }
      if @committee.ties.is_empty() { <p class="muted">"No officers are related."</p> }
    </div>
    // The key clears the form when an officer goes, since they may have been chosen in it.
    if @committee.officers.size >= 2 {
      <NewTie key={@committee.officers.map(it => it.id).join(" ")}/>
    }
  </section>
}

view TieRow(tie: Tie) {
  live one = words.officer_with_id(form.draft.committee, tie.one)
  live other = words.officer_with_id(form.draft.committee, tie.other)

  <li>
    <span>"{@one} is {@other}'s {tie.kinship.label}"</span>
    <button
      class="ghost icon small"
      aria-label="Remove the relationship of {@one} and {@other}"
      on.click={form.change((edit draft) => draft.committee.ties.retain(it => it != tie))}
    >
      <Icon name={icons.x}/>
    </button>
  </li>
}

view NewTie() {
  var one = ""
  var other = ""
  var kinship = Kinship.partner
  var problem: Text? = none

  fn add() {
    if @one.is_empty() or @other.is_empty() {
      @problem = "Choose the two officers."
    } else if @one == @other {
      @problem = "Choose two different officers."
    } else {
      tie = Tie { one: @one, kinship: @kinship, other: @other }
      form.change((edit draft) => add_tie(edit draft, tie))
      (@one, @other, @problem) = ("", "", none)
    }
  }

  <form class="sentence" on.submit={add()}>
    <OfficerChoice label="First relative" id={edit @one}/>
    "is the"
    <select aria-label="Relationship" value={edit @kinship}>
      for choice in Kinship.all { <option value={choice.name}>{choice.label}</option> }
    </select>
    "of"
    <OfficerChoice label="Second relative" id={edit @other}/>
    <button>"Add relationship"</button>
  </form>
  if @problem is some(message) { <p class="danger" role="alert">{message}</p> }
}

view OfficerChoice(label: Str, edit id: Text) {
  <select aria-label={label} value={edit @id}>
    <option value="">"Choose…"</option>
    for officer in form.draft.committee.officers {
      <option value={officer.id}>{isolated(officer.name)}</option>
    }
  </select>
}
