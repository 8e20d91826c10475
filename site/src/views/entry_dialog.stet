// The dialog in which an officer or a payee is added, changed or removed.
import widgets/dialog { AlertDialog }
import widgets/toasts
import ../direction { isolated }
import ../findings
import ../form
import ../rules/committee { max_officers }
import ../rules/draft { Draft }
import ../rules/entries { Refusal, Role }
import ../rules/payees { max_payees }

// `children` are the fields that follow the name, and `save` puts them all into a draft.
// `opened_as` is the name from before any typing. A stray click outside the dialog doesn't close
// it, since that would lose what was typed.
pub view EntryDialog(
  role: Role,
  is_new: Bool,
  opened_as: Str,
  edit name: Text,
  save: fn(edit Draft) fails Refusal,
  on.remove,
  on.close,
  children: view(),
) {
  var problem: Text? = none
  live title = "{if is_new { "Add" } else { "Change" }} {role.article} {role.name}"

  fn submit() {
    var changed = copy form.draft
    save(edit changed) catch refusal {
      @problem = explain(role, refusal)
      return
    }

    form.change((edit draft) => draft = copy changed)
    on.close()
  }

  fn remove() {
    toasts.show("Removed {isolated(opened_as)}. Undo will bring them back.")
    on.remove()
    on.close()
  }

  <AlertDialog aria-label={@title} on.close={on.close()}>
    <h2>{@title}</h2>
    <form on.submit={submit()}>
      <label>"Name" <input autofocus dir="auto" autocomplete="off" value={edit @name}/></label>
      children()
      if @problem is some(message) { <p class="alert danger" role="alert">{message}</p> }
      <footer>
        <button class="primary">"Save"</button>
        <button type="button" on.click={on.close()}>"Cancel"</button>
        if not is_new {
          <button type="button" class="ghost danger end" on.click={remove()}>
            "Remove {role.name}"
          </button>
        }
      </footer>
    </form>
  </AlertDialog>
}

fn explain(role: Role, refusal: Refusal) -> Text {
  match refusal {
    :no_name => "Enter the {role.name}'s name."
    :reserved_name => findings.why_reserved
    :name_of_officer(name) | :name_of_payee(name) if role == :payee => "{isolated(name)} is already a payee, or an officer. If this is someone else, add something that tells them apart."
    :name_of_officer(name) => "{isolated(name)} is already an officer. If this is the same person, add the office to their entry. If not, add something that tells them apart."
    :name_of_payee(name) => "{isolated(name)} is already a payee. If this is the same person, remove them from the payees first, since every officer is one. If not, add something that tells them apart."
    :no_island => "Enter the island that they live on."
    :no_connection => "Choose at least one officer that they're connected to."
    :too_many if role == :payee => "The form has room for {max_payees} payees besides the officers."
    :too_many => "The form has room for {max_officers} officers."
  }
}
