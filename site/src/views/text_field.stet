// A field whose text goes into the draft once it's finished, and not at each key.

// The browser sends no change for a field that's still being typed in when the page goes. A phone
// may discard a hidden page without a word, so hiding it counts too.
pub view TextField(text: Text, on.set: Text, ...input) {
  var unfinished: Text? = none

  fn finish(typed: Text) {
    @unfinished = none
    on.set(typed)
  }

  task finish_on_leaving {
    run while @unfinished is not none

    await Window.wait_for(["pagehide", "visibilitychange"])
    if @unfinished is some(typed) { finish(copy typed) }
  }

  <input
    value={@unfinished else text}
    on.input={@unfinished = value}
    on.change={finish(value)}
    on.blur={@unfinished = none}
    ...
  />
}
