// Unfinished typing, which is text that's in a field and hasn't been entered yet.
//
// 1. A field keeps what's typed to itself until Enter is pressed or the field is left. Then the
//    text is entered into the draft, as one step of Undo.
// 2. Looking at another tab or window isn't leaving the field, so the field isn't told of it.
// 3. But whoever looks away may never come back. So the browser saves the draft as it would be with
//    the typing entered, while the form and its Undo go by the draft without it.
// 4. If they do come back, that save is taken back, and the finished text is entered into the draft
//    that it began with.
import browser
import widgets/toasts
import ./form
import ./rules/draft { Draft }
import ./rules/text_fields { Field, enter }

// While what's saved has unfinished typing in it, the form shows this draft, which doesn't.
pub var draft_without_typing: Draft? = none

// Once anything else has been saved, by this tab or another, the form shows that.
pub fn forget_saved_typing() { @draft_without_typing = none }

// `text` is what the draft has for the field, which shows again if what's typed is refused.
pub view TextField(field: Field, text: Text, ...input) {
  var unfinished: Text? = none
  var is_saved = false

  // Enter and leaving the field may each come with a change, or without one.
  fn finish() {
    if @unfinished.take() is some(typed) { enter_finished(field, typed) }
  }

  // A phone may discard a hidden page without a word.
  task save_on_looking_away {
    run while @unfinished is not none and not @is_saved

    await Window.wait_for(["blur", "pagehide", "visibilitychange"])
    save_unfinished(field, copy (@unfinished else return))
    @is_saved = true
  }

  <input
    value={@unfinished else text}
    on.input={(@unfinished, @is_saved) = (value, false)}
    on.change={finish()}
    on.keydown.enter={finish()}
    on.blur={finish()}
    ...
  />
}

fn enter_finished(field: Field, typed: Str) {
  take_back_saved_typing()
  form.change((edit draft) => enter(edit draft, field, typed)) catch _ {
    toasts.show(
      "“{typed}” wasn't entered. Use a whole amount of up to 12 figures, such as 2,500.",
      kind: :error,
    )
  }
}

// Half an amount isn't saved, and gets no complaint, since the rest may be on its way.
fn save_unfinished(field: Field, typed: Str) {
  take_back_saved_typing()
  without_typing = copy form.draft
  var with_typing = copy without_typing
  enter(edit with_typing, field, typed) catch _ { return }
  if with_typing == without_typing { return }

  form.save(with_typing)
  @draft_without_typing = without_typing
}

fn take_back_saved_typing() {
  if @draft_without_typing is some(draft) { form.save(copy draft) }
}

// On a switch to another tab or window, the browser tells the field that has the focus that it has
// been changed and left. No field may hear that, in a dialog either, and a widget's can only be
// stopped on the way down.
task keep_switches_from_fields {
  document.on_change(event => stop_if_switching(event), capture: true)
  document.on_blur(event => stop_if_switching(event), capture: true)
  document.on_focusout(event => stop_if_switching(event), capture: true)
}

fn stop_if_switching(event: Event) {
  field = event.target_element else return
  if not document.has_focus()
      and field.is_same_node(document.active_element)
      and field.matches("input:not([type]), input[type=text]") {
    event.stop_propagation()
  }
}
