// A chart of how many signatures a payment needs as its amount grows. Each stretch of amounts has
// a column of the same width, so that a gap of a single amount is as easy to see as any other.
import icons { Icon }
import ../form
import ../rules/amounts { Stretch }
import ../rules/names { capitalized }
import ../rules/payments { Terms, ordinary_terms }
import ../rules/reliance { fewest_signatures }
import ../rules/warnings { bypassed_band }
import ../steps
import ../words

live by_band = form.review.bands.map(ordinary_terms)

pub view Ladder() {
  <section class="sheet">
    <hgroup>
      <h2>"Who can sign for what?"</h2>
      <p>
        "The fewest signatures that a payment needs, from the smallest amounts to the largest."
        if form.draft.instructions.any(it => it.rule.aside != :nobody) {
          " Where someone stands aside, a payment to a payee may need more, or fewer."
        }
      </p>
    </hgroup>
    <ol class="ladder" tabindex="0" aria-label="Signatures by amount">
      for stretch in form.review.stretches key stretch.span.first { <Rung stretch={stretch}/> }
    </ol>
  </section>
}

view Rung(stretch: Stretch) {
  <li>
    match stretch.covered_by {
      [] => <div class="fault"><Icon name={icons.circle_off}/>"Not covered"</div>
      [at] => if @by_band.get(at) is some(terms) { <Pile number={at + 1} terms={terms}/> }
      else => <div class="fault"><Icon name={icons.layers_2}/>"Overlap"</div>
    }
    <span class="amounts">
      {capitalized(words.span(form.draft.details.currency, stretch.span))}
    </span>
  </li>
}

// A slip for each signature, and an empty one for each that a smaller payment would also need.
view Pile(number: Int, terms: Terms) {
  live count = fewest_signatures(terms.groups)
  live bypassed = bypassed_band(@by_band, terms)
  live saved = if @bypassed is some(lower) {
    max(fewest_signatures(@by_band[lower].groups) - @count, 0)
  } else {
    0
  }

  if @count == 0 {
    <div class="fault"><Icon name={icons.pen_off}/>"Nobody can sign"</div>
  } else {
    <button
      class="plain pile"
      class.shortcut={@bypassed is not none}
      on.click={steps.show_instruction(number)}
    >
      <span class="count">
        {capitalized(words.signatures(@count))}
        if @bypassed is not none { ": a shortcut" }
      </span>
      for _ in 0..@saved { <span class="slip saved"></span> }
      for at in 0..@count { <span class="slip signed"><Scribble at={at}/></span> }
    </button>
  }
}

const scribbles: List<Text> = [
  "M4 15c5-14 9-13 7-3s4 4 7-2 1 7 5 3 3-5 4-1 4 2 7-1 2 4 6 2 9-3 16-2",
  "M5 5c9-4 9 5 1 11 7-6 10 1 13-4s0 6 4 2 5-12 5-9-2 13 3 8 4-2 6 0 10-1 18-3",
  "M4 16l6-12 1 11 6-10c0 12 2 11 6 6s1 5 5 2 4-3 5 0 6-4 8-2-6 7 15 2",
]

view Scribble(at: Int) {
  <svg viewBox="0 0 60 20" aria-hidden="true"><path d={scribbles[at % scribbles.size]}/></svg>
}
