// The draft that's being filled in, which is saved in the browser, and all that follows from it.
import storage
import extra/undo
import ./rules/draft { Draft, Instruction }
import ./rules/mandate { find_blockers }
import ./rules/officers { known_offices }
import ./rules/review { Review }
import ./rules/sample { sample }
import ./rules/warnings { find_warnings }
import ./typing

const storage_key = "mandate"

var history = undo.History<Draft>.new(max_steps: 200)

live store = storage.slot(storage_key, sample(), on.outside_change: forget_earlier_drafts())

pub live review = Review(typing.draft_without_typing else @store.value)

// This has one spelling of each island and office, whatever was saved.
pub live draft = @review.draft
pub live offices = known_offices(@draft)
pub live blockers = find_blockers(@review)
pub live warnings = find_warnings(@review)
pub live is_unreadable = @store.is_unreadable
pub live can_undo = @history.can_undo()
pub live can_redo = @history.can_redo()

// What the browser holds, even if it can't be read as a draft.
pub fn saved_text() -> Text? { Storage.get(:local, storage_key) }

// This makes no step of Undo, so the views call `change`.
pub fn save(next: Draft) {
  typing.forget_saved_typing()
  @store.set(next)
}

// After another tab has saved, going back to one of these would erase its work.
fn forget_earlier_drafts() {
  @history.clear()
  typing.forget_saved_typing()
}

// Makes a change as one step that can be undone. If it fails, nothing changes.
pub fn change<E>(make_change: fn(edit Draft) fails E) fails E {
  var changed = copy @draft
  @history.change(edit changed, make_change)
  if changed != @draft { save(changed) }
}

pub fn undo_change() {
  var earlier = copy @draft
  if @history.undo(edit earlier) { save(earlier) }
}

pub fn redo_change() {
  var later = copy @draft
  if @history.redo(edit later) { save(later) }
}

pub fn change_instruction(id: Str, make_change: fn(edit Instruction)) {
  change((edit changed) => {
    if edit changed.instructions.first_where(it => it.id == id) is some(found) {
      make_change(edit found)
    }
  })
}
