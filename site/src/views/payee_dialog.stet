// A payee's dialog, which asks who they're connected to.
import ../direction { isolated }
import ../form
import ../rules/payees { Entry, save_payee }
import ./entry_dialog { EntryDialog }

pub view PayeeDialog(first: Entry, on.close) {
  var entry = first
  live saved = form.draft.payees.first_where(it => it.id == first.id)

  fn connect(id: Str, is_connected: Bool) {
    @entry.connections.retain(other => other != id)
    if is_connected { @entry.connections.push(id) }
  }

  <EntryDialog
    role={:payee}
    is_new={@saved is none}
    opened_as={first.name}
    name={edit @entry.name}
    save={(edit draft) => save_payee(edit draft, @entry.brought_up_to_date(first, @saved))}
    on.remove={form.change((edit draft) => draft.payees.retain(it => it.id != first.id))}
    on.close={on.close()}
  >
    <fieldset>
      <legend>"Connected to"</legend>
      for officer in form.draft.committee.officers {
        <label>
          <input
            type="checkbox"
            checked={@entry.connections.has(officer.id)}
            on.change={connect(officer.id, checked)}
          />
          {isolated(officer.name)}
        </label>
      }
      <small class="muted">
        if form.draft.committee.officers.is_empty() {
          "Add some officers first."
        } else {
          "A connection makes nobody family."
        }
      </small>
    </fieldset>
  </EntryDialog>
}
