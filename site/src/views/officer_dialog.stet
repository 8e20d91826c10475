// An officer's dialog, which asks for their offices and their island.
import text_search
import widgets/combobox { Combobox, MultiSelect, Option }
import widgets/toasts
import ../direction { isolated }
import ../form
import ../removals
import ../rules/names { has_same_name, is_same_name }
import ../rules/officers { Entry, remove_officer, save_officer }
import ./entry_dialog { EntryDialog }

pub view OfficerDialog(first: Entry, on.close) {
  var entry = first
  var office_search = ""
  live saved = form.draft.committee.find(first.id)

  fn remove() {
    before = copy form.review
    form.change((edit draft) => remove_officer(edit draft, first.id))
    if removals.home_notice(before, form.review) is some(notice) { toasts.show(notice) }
    if removals.lapse_notice(before, form.review, first.id) is some(notice) {
      toasts.show(notice, kind: :warning, duration: 0s)
    }
  }

  <EntryDialog
    role={:officer}
    is_new={@saved is none}
    opened_as={first.name}
    name={edit @entry.name}
    save={(edit draft) => save_officer(edit draft, @entry.brought_up_to_date(first, @saved))}
    on.remove={remove()}
    on.close={on.close()}
  >
    <div class="field">
      <label for="offices">"Offices"</label>
      <MultiSelect
        id="offices"
        dir="auto"
        placeholder={if @entry.offices.is_empty() { "Pick or type each one" } else { "" }}
        allows_custom={true}
        no_options=""
        chosen={options(@entry.offices)}
        options={matching(form.offices, @office_search)
          .map(title => offer(title, first.offices, @office_search))}
        on.search={@office_search = value}
        on.change={@entry.offices = value.map(it => it.value)}
      >
        view row(office) { <OfficeLabel office={office}/> }
        view chip(office) { <OfficeLabel office={office}/> }
      </MultiSelect>
      <small class="muted">"However many they hold, they give one signature."</small>
    </div>
    <div class="field">
      <label for="island">"Lives on"</label>
      <Combobox
        id="island"
        dir="auto"
        placeholder="The name of an island"
        no_options=""
        text={@entry.island}
        options={matching(form.draft.islands(), @entry.island).filter(it => it != @entry.island)}
        on.input={@entry.island = value}
        on.pick={@entry.island = value}
      >
        view row(island) { {isolated(island)} }
      </Combobox>
    </div>
  </EntryDialog>
}

// A label is the office's title, and perhaps some words after it.
view OfficeLabel(office: Option) {
  "{isolated(office.value)}{office.label[office.value.size..]}"
}

// Enter picks the first, so that has to be the one that was typed in full, if there is one.
fn matching(names: [Text], typed: Str) -> List<Text> {
  names.filter(name => is_same_name(name, typed))
    + names.filter(name => text_search.contains(name, typed) and not is_same_name(name, typed))
}

fn options(titles: [Text]) -> List<Option> {
  titles.map(title => Option { value: title, label: title })
}

// The field takes what's typed or pasted for the option that it matches, whatever its case. That
// would lose a new spelling of one of the officer's `own` offices.
fn offer(title: Text, own: [Text], typed: Str) -> Option {
  if not has_same_name(own, title) { return Option { value: title, label: title } }
  if is_same_name(typed, title) { return Option { value: typed, label: typed } }
  Option { value: title, label: "{title} (put back)" }
}
