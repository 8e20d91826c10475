// A field whose text goes into the draft once it's finished, and not at each key.
import browser
import ../form

// `on.set` enters a text. It may also be called for one that's unfinished, so any complaint belongs
// in `on.finish`.
pub view TextField(text: Text, on.set: Text, on.finish: Text, ...input) {
  var unfinished: Text? = none
  var is_saved = false

  // Enter and leaving the field may each come with a change, or without one.
  fn finish() {
    typed = @unfinished.take() else return
    form.take_back_unfinished()
    on.set(copy typed)
    on.finish(typed)
  }

  // Whoever leaves the page may never come back, and a phone may discard it without a word.
  task save_on_leaving {
    run while @unfinished is not none and not @is_saved

    await Window.wait_for(["blur", "pagehide", "visibilitychange"])
    typed = copy (@unfinished else return)
    form.save_unfinished(() => on.set(copy typed))
    @is_saved = true
  }

  <input
    value={@unfinished else text}
    on.input={(@unfinished, @is_saved) = (value, false)}
    on.change={finish()}
    on.keydown.enter={finish()}
    on.blur={finish()}
    ...
  />
}

// On a switch to another tab or window, the browser tells the field that has the focus that it has
// been changed and left. No field may hear that, and a widget's can only be stopped on the way
// down.
pub fn keep_switches_from_fields(page: HTMLElement) {
  page.on_change(event => stop_if_switching(event), capture: true)
  page.on_blur(event => stop_if_switching(event), capture: true)
  page.on_focusout(event => stop_if_switching(event), capture: true)
}

fn stop_if_switching(event: Event) {
  field = event.target_element else return
  if not document.has_focus()
      and field.is_same_node(document.active_element)
      and field.matches("input:not([type]), input[type=text]") {
    event.stop_propagation()
  }
}
