// Keeps a name in its place, whichever way its script runs.
import unicode
import ./rules/names { tidy }

// Every name, island and office is drawn through this. A browser takes neighbors that run from
// right to left for one phrase, and swaps them. So such a name goes between the two unseen marks
// that make it a phrase by itself, which work in a toast or a select's option too, where <bdi>
// can't go.
pub fn isolated(name: Str) -> Text {
  if unicode.split_where(name, mark => runs_leftward(mark) or steers(mark)).size == 1 {
    return name
  }

  "\u{2068}{unicode.split_where(tidy(name), steers).join("")}\u{2069}"
}

// These are the blocks that Unicode keeps for such scripts, and its right-to-left mark.
fn runs_leftward(mark: Char) -> Bool {
  mark is '\u{590}'..='\u{8ff}' | '\u{200f}' | '\u{fb1d}'..='\u{fdff}' | '\u{fe70}'..='\u{fefe}'
    or mark is '\u{10800}'..='\u{10fff}' | '\u{1e800}'..='\u{1efff}'
}

// Pasted text may have a control that would end the isolation early, or outlast it.
fn steers(mark: Char) -> Bool {
  mark is '\u{1c}'..='\u{1e}' | '\u{202a}'..='\u{202e}' | '\u{2066}'..='\u{2069}'
}
