// What can be done to the draft as a whole: undo, save it to a file, or put another in its place.
import browser
import icons { Icon }
import json
import uploads
import widgets/dialog
import widgets/menus
import widgets/toasts
import ../form
import ../rules/draft { Draft }
import ../rules/sample { sample }
import ../rules/spellings { with_one_spelling }
import ../steps

const largest_file = 1_000_000

pub view Toolbar() {
  <div class="toolbar dark">
    <button class="ghost" disabled={not form.can_undo} on.click={form.undo_change()}>
      <Icon name={icons.undo_2}/>"Undo"
    </button>
    <button class="ghost" disabled={not form.can_redo} on.click={form.redo_change()}>
      <Icon name={icons.redo_2}/>"Redo"
    </button>
    <menus.Menu class="ghost">
      view label() { <Icon name={icons.file_plus}/>"New" }
      <menus.MenuItem on.click={start_from(Draft.blank())}>"A blank form"</menus.MenuItem>
      <menus.MenuItem on.click={start_from(sample())}>"The example"</menus.MenuItem>
    </menus.Menu>
    <uploads.FileButton
      class="ghost"
      accept=".json,application/json"
      multiple={false}
      on.files={for file in value { open_file(file) }}
    >
      <Icon name={icons.folder_open}/>"Open"
    </uploads.FileButton>
    <button class="ghost" on.click={download()}><Icon name={icons.download}/>"Download"</button>
  </div>
}

// This is drawn in every part of the form, since a change can be made in any of them.
pub view UnreadableNotice() {
  if form.is_unreadable {
    <p class="alert warning unreadable screen-only" role="alert">
      <span>
        "The draft that this browser had saved can't be read, so this is the example. Any change will replace what was saved."
      </span>
      <button class="small outlined" on.click={download_saved_text()}>
        "Download what was saved"
      </button>
    </p>
  }
}

// Says so while the form holds the example.
pub view Welcome() {
  if not form.is_unreadable and form.draft.details == sample().details {
    <p class="welcome screen-only">
      <span>
        "This is an invented cooperative, whose instructions sound better than they are. Try mending them."
      </span>
      <button class="small outlined" on.click={start_from(Draft.blank())}>"Start your own"</button>
    </p>
  }
}

fn download() {
  Files.download(File([json.pretty(json.encode(form.draft))], "signing-mandate.json"))
}

fn download_saved_text() {
  if form.saved_text() is some(text) {
    Files.download(File([text], "signing-mandate-unreadable.txt"))
  }
}

action open_file(file: File) {
  queue if running

  text = if Files.size(file) <= largest_file { await Files.read_text(file) } else { none }
  match json.try_decode<Draft>(text else "") {
    some(opened) => start_from(with_one_spelling(opened))
    none =>
      toasts.show("That file isn't a draft from this form, so nothing was changed.", kind: :error)
  }
}

// Undo only lasts until the page is closed, so this asks before it replaces anyone's work.
action start_from(next: Draft) {
  skip if running

  if form.draft != sample() and form.draft != Draft.blank() and form.draft != next {
    detail = "To keep it, cancel and download it first."
    if not await dialog.confirm(
      "Replace what you've entered?",
      detail: detail,
      accept: "Replace",
      is_destructive: true,
    ) {
      return
    }
  }

  form.change((edit draft) => draft = copy next)
  steps.open(:officers)
}
