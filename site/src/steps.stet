// Which part of the form is open.

pub table Step | label: Str {
  officers     | "Officers"
  instructions | "Instructions"
  trial        | "Try a payment"
  mandate      | "Mandate"
}

pub var current = Step.officers

pub fn open(step: Step) { @current = step }

// Opens a step, and brings one of its elements into view with the focus on it.
pub action show(step: Step, id: Text) {
  restart if running

  @current = step
  await next_draw()
  Window.focus(id)
  Window.scroll_to(id)
}

pub fn show_instruction(number: Int) { show(:instructions, "instruction-{number}") }
