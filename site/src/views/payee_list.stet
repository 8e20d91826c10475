// The payees who aren't officers, and the officers that each is connected to.
import icons { Icon }
import page
import ../direction { isolated }
import ../form
import ../lists
import ../rules/payees { Entry, Payee, max_payees }
import ./payee_dialog { PayeeDialog }

pub view PayeeList() {
  var editing: Entry? = none
  live is_full = form.draft.payees.size >= max_payees

  <section class="sheet" id="payees" tabindex="-1">
    <header>
      <hgroup>
        <h2>"Who else are they connected to?"</h2>
        <p>
          "Every officer is a payee already. "
          if @is_full {
            "The form has room for {max_payees} more."
          } else {
            "Add their relatives, boats and businesses, so that an instruction can have them stand aside."
          }
        </p>
      </hgroup>
      <button disabled={@is_full} on.click={@editing = Entry { id: page.uuid() }}>
        <Icon name={icons.plus}/>"Add payee"
      </button>
    </header>
    if form.draft.payees.is_empty() {
      <p class="muted">"There are no other payees."</p>
    } else {
      <ul class="list">
        for payee in form.draft.payees {
          <PayeeRow payee={payee} on.open={@editing = entry_for(payee)}/>
        }
      </ul>
    }
  </section>
  if @editing is some(entry) { <PayeeDialog first={entry} on.close={@editing = none}/> }
}

view PayeeRow(payee: Payee, on.open) {
  // A file may give a connection twice.
  live connected = Set.of(payee.connections)
    .keys()
    .filter_map(id => form.draft.committee.find(id).map(it => Text(it.name)))

  <li>
    <div>
      <strong>{isolated(payee.name)}</strong>
      if @connected.is_empty() {
        <small class="danger">"Connected to no officer"</small>
      } else {
        <small>"Connected to {lists.of_names(@connected)}"</small>
      }
    </div>
    <button class="ghost small" aria-label="Change {payee.name}" on.click={on.open()}>
      <Icon name={icons.pencil}/>"Change"
    </button>
  </li>
}

fn entry_for(payee: Payee) -> Entry {
  Entry { id: payee.id, name: payee.name, connections: payee.connections }
}
