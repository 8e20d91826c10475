// The dialog in which a payee is added, changed or removed.
import widgets/dialog { AlertDialog }
import widgets/toasts
import ../direction { isolated }
import ../findings
import ../form
import ../rules/entries { Refusal }
import ../rules/payees { Entry, max_payees, save_payee }
import ../words

// A stray click outside it doesn't close it, since that would lose what was typed.
pub view PayeeDialog(first: Entry, on.close) {
  var entry = first
  var problem: Text? = none
  live saved = form.draft.payees.first_where(it => it.id == first.id)
  live title = if @saved is none { "Add a payee" } else { "Change a payee" }

  fn connect(id: Str, is_connected: Bool) {
    @entry.connections.retain(other => other != id)
    if is_connected { @entry.connections.push(id) }
  }

  fn save() {
    typed = match @saved {
      some(now) => @entry.brought_up_to_date(first, now)
      none => copy @entry
    }

    form.change((edit draft) => save_payee(edit draft, typed)) catch refusal {
      @problem = explain(refusal)
      return
    }

    on.close()
  }

  fn remove() {
    form.change((edit draft) => draft.payees.retain(it => it.id != first.id))
    toasts.show("Removed {isolated(first.name)}. Undo will bring them back.")
    on.close()
  }

  <AlertDialog aria-label={@title} on.close={on.close()}>
    <h2>{@title}</h2>
    <form on.submit={save()}>
      <label>
        "Name" <input autofocus dir="auto" autocomplete="off" value={edit @entry.name}/>
      </label>
      <fieldset>
        <legend>"Connected to"</legend>
        for officer in form.draft.committee.officers {
          <label>
            <input
              type="checkbox"
              checked={@entry.connections.has(officer.id)}
              on.change={connect(officer.id, checked)}
            />
            {isolated(officer.name)}
          </label>
        }
        <small class="muted">
          if form.draft.committee.officers.is_empty() {
            "Add some officers first."
          } else {
            "A connection makes nobody family."
          }
        </small>
      </fieldset>
      if @problem is some(message) { <p class="alert danger" role="alert">{message}</p> }
      <footer>
        <button class="primary">"Save"</button>
        <button type="button" on.click={on.close()}>"Cancel"</button>
        if @saved is not none {
          <button type="button" class="ghost danger end" on.click={remove()}>"Remove payee"</button>
        }
      </footer>
    </form>
  </AlertDialog>
}

fn explain(refusal: Refusal) -> Text {
  match refusal {
    :no_name => "Enter the payee's name."
    :reserved_name => findings.why_reserved
    :name_of_officer(name) | :name_of_payee(name) => "{isolated(name)} is already a payee, or an officer. If this is someone else, add something that tells them apart."
    :no_connection => "Choose at least one officer that they're connected to."
    :no_island => panic("a payee has no island")
    :too_many => "The form has room for {max_payees} payees besides the officers."
  }
}
