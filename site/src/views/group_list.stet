// The smallest groups that can sign under one instruction, whom they rely on, and how that
// differs for its payees.
import icons { Icon }
import ../direction { isolated }
import ../form
import ../lists
import ../rules/exceptions { exceptions }
import ../rules/reliance { can_sign_on, indispensable }
import ../rules/review { Band }
import ../rules/signing { Group }
import ../rules/warnings { is_one_family }
import ../words
import ./exception_note { ExceptionNote }

const shown_at_first = 12

pub view GroupList(band: Band) {
  live count = band.groups.size
  live listed = exceptions(form.review, band)

  <div class="result">
    if @count == 0 {
      <p class="danger">"No group of these officers can sign."</p>
    } else {
      <h3>
        "{@count.with_noun("smallest group", "smallest groups")} can sign"
        if not @listed.is_empty() { ", except as set out for the payees below" }
      </h3>
      <GroupPills groups={band.groups}/>
      <Reliance band={band}/>
      if not @listed.is_empty() {
        <div class="payees">
          <h3>"Payees"</h3>
          for at, exception in @listed key at {
            <ExceptionNote review={form.review} exception={exception}>
              <GroupPills groups={exception.terms.groups}/>
            </ExceptionNote>
          }
          if band.instruction.rule.stand_in is not none
              and @listed.all(it => it.terms.stand_in is none) {
            <p class="muted">"No payee needs the stand-in."</p>
          }
        </div>
      }
    }
  </div>
}

view GroupPills(groups: List<Group>) {
  var shows_all = false
  live shown = if @shows_all { groups } else { groups.first_items(shown_at_first).list() }

  <ul class="groups">
    for at, group in @shown key at { <GroupPill group={group}/> }
  </ul>
  if groups.size > shown_at_first {
    <button class="link" on.click={@shows_all = not @shows_all}>
      if @shows_all { "Show fewer" } else { "Show all {groups.size}" }
    </button>
  }
}

view GroupPill(group: Group) {
  live is_family = is_one_family(form.review.roster, group)

  <li class.kin={@is_family}>
    <span class="names">{words.signers(form.review, group.signers)}</span>
    if @is_family { <small><Icon name={icons.house}/>"one family"</small> }
  </li>
}

view Reliance(band: Band) {
  live islands =
    form.draft.islands().filter(island => can_sign_on(form.review.roster, band, island))
  live needed = indispensable(band.groups)

  <ul class="reliance">
    <li>
      <Icon name={icons.sailboat}/>
      if @islands.is_empty() {
        "No island can sign by itself."
      } else {
        "With no boats running, it can be signed on {lists.of_things(@islands.map(isolated), last_link: "or")}."
      }
    </li>
    if not @needed.is_empty() {
      <li>
        <Icon name={icons.key_round}/>"Every group needs {words.officers(form.review, @needed)}."
      </li>
    }
  </ul>
}
