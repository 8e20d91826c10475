// The names of people, islands and offices, as someone types them.
import unicode

// Case and spacing make no difference to a name.
pub fn is_same_name(one: Str, other: Str) -> Bool {
  unicode.name_key(tidy(one)) == unicode.name_key(tidy(other))
}

// The text with one space between its words, and none round them.
pub fn tidy(text: Str) -> Text { unicode.trim(text).words().map(word => "{word}").join(" ") }

pub fn capitalized(text: Str) -> Text {
  if text.bytes.first() is not some('a'..='z') { return text }
  text[..1].upper_ascii() + text[1..]
}

// The rules compare islands and offices exactly, so a name that's already in use keeps its
// spelling.
pub fn respelled(typed: Str, known: [Text]) -> Text {
  known.first_where(name => is_same_name(name, typed)) else capitalized(tidy(typed))
}

// The names in their order, without blanks or repeats.
pub fn distinct(names: [Text]) -> List<Text> {
  var kept = List<Text>()
  for name in names {
    if not name.is_empty() and not kept.has(name) { kept.push(name) }
  }

  kept
}
