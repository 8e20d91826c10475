// The dialog in which an officer is added, changed or removed.
import text_search
import widgets/combobox { Combobox, MultiSelect, Option }
import widgets/dialog { AlertDialog }
import widgets/toasts
import ../direction { isolated }
import ../findings
import ../form
import ../rules/committee { max_officers }
import ../rules/entries { Refusal }
import ../rules/lapses { find_lapse }
import ../rules/names { has_same_name, is_same_name }
import ../rules/officers { Entry, remove_officer, save_officer }
import ../words

// A stray click outside it doesn't close it, since that would lose what was typed.
pub view OfficerDialog(first: Entry, on.close) {
  var entry = first
  var office_search = ""
  var problem: Text? = none
  live is_new = form.draft.committee.find(first.id) is none
  live title = if @is_new { "Add an officer" } else { "Change an officer" }

  fn save() {
    typed = match form.draft.committee.find(first.id) {
      some(now) => @entry.brought_up_to_date(first, now)
      none => copy @entry
    }

    form.change((edit draft) => save_officer(edit draft, typed)) catch refusal {
      @problem = explain(refusal)
      return
    }

    on.close()
  }

  fn remove() {
    before = copy form.review
    form.change((edit draft) => remove_officer(edit draft, first.id))
    toasts.show("Removed {isolated(first.name)}. Undo will bring them back.")
    home = form.draft.details.home_island
    if home != before.draft.details.home_island {
      toasts.show(
        "The home island has been filled in as {isolated(home)}, so that it doesn't move."
      )
    }

    lapse = find_lapse(before, form.review.roster)
    if not lapse.officers.is_empty() {
      toasts.show(findings.for_lapse(before, first.id, lapse), kind: :warning, duration: 0s)
    }

    on.close()
  }

  <AlertDialog aria-label={@title} on.close={on.close()}>
    <h2>{@title}</h2>
    <form on.submit={save()}>
      <label>
        "Name" <input autofocus dir="auto" autocomplete="off" value={edit @entry.name}/>
      </label>
      <div class="field">
        <label for="offices">"Offices"</label>
        <MultiSelect
          id="offices"
          dir="auto"
          placeholder={if @entry.offices.is_empty() { "Pick or type each one" } else { "" }}
          allows_custom={true}
          no_options=""
          chosen={options(@entry.offices)}
          options={matching(form.offices, @office_search)
            .map(title => offer(title, first.offices, @office_search))}
          on.search={@office_search = value}
          on.change={@entry.offices = value.map(it => it.value)}
        >
          view row(office) { <OfficeLabel office={office}/> }
          view chip(office) { <OfficeLabel office={office}/> }
        </MultiSelect>
        <small class="muted">"However many they hold, they give one signature."</small>
      </div>
      <div class="field">
        <label for="island">"Lives on"</label>
        <Combobox
          id="island"
          dir="auto"
          placeholder="The name of an island"
          no_options=""
          text={@entry.island}
          options={matching(form.draft.islands(), @entry.island).filter(it => it != @entry.island)}
          on.input={@entry.island = value}
          on.pick={@entry.island = value}
        >
          view row(island) { {isolated(island)} }
        </Combobox>
      </div>
      if @problem is some(message) { <p class="alert danger" role="alert">{message}</p> }
      <footer>
        <button class="primary">"Save"</button>
        <button type="button" on.click={on.close()}>"Cancel"</button>
        if not @is_new {
          <button type="button" class="ghost danger end" on.click={remove()}>
            "Remove officer"
          </button>
        }
      </footer>
    </form>
  </AlertDialog>
}

// A label is the office's title, and perhaps some words after it.
view OfficeLabel(office: Option) {
  "{isolated(office.value)}{office.label[office.value.size..]}"
}

// Enter picks the first, so that has to be the one that was typed in full, if there is one.
fn matching(names: [Text], typed: Str) -> List<Text> {
  names.filter(name => is_same_name(name, typed))
    + names.filter(name => text_search.contains(name, typed) and not is_same_name(name, typed))
}

fn options(titles: [Text]) -> List<Option> {
  titles.map(title => Option { value: title, label: title })
}

// The field takes what's typed or pasted for the option that it matches, whatever its case. That
// would lose a new spelling of one of the officer's `own` offices.
fn offer(title: Text, own: [Text], typed: Str) -> Option {
  if not has_same_name(own, title) { return Option { value: title, label: title } }
  if is_same_name(typed, title) { return Option { value: typed, label: typed } }
  Option { value: title, label: "{title} (put back)" }
}

fn explain(refusal: Refusal) -> Text {
  match refusal {
    :no_name => "Enter the officer's name."
    :reserved_name => findings.why_reserved
    :name_of_officer(name) => "{isolated(name)} is already an officer. If this is the same person, add the office to their entry. If not, add something that tells them apart."
    :name_of_payee(name) => "{isolated(name)} is already a payee. If this is the same person, remove them from the payees first, since every officer is one. If not, add something that tells them apart."
    :no_island => "Enter the island that they live on."
    :no_connection => panic("an officer has no connections")
    :too_many => "The form has room for {max_officers} officers."
  }
}
