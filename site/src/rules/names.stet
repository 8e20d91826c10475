// The names of people, islands and offices, as someone types them.
import unicode

// Case and spacing make no difference to a name, and nor do characters that can't be seen, or the
// shape of an apostrophe or a hyphen.
pub fn is_same_name(one: Str, other: Str) -> Bool { key_of(one) == key_of(other) }

fn key_of(name: Str) -> Text {
  visible = tidy(unicode.split_where(name, unicode.is_default_ignorable).join(""))
  var key = ""
  for mark in unicode.name_key(visible).chars { key.push_char(plain(mark)) }
  key
}

// The ʻokina of Pacific names is among the apostrophes, since it's usually typed as one.
fn plain(mark: Char) -> Char {
  match mark {
    '‘' | '’' | 'ʻ' | 'ʼ' | '`' | '´' | '′' => '\''
    '\u{2010}'..='\u{2014}' | '\u{2212}' => '-'
    else => mark
  }
}

// What a saved draft is held to. It knows only ASCII's spaces inside a name, and has to stay that
// way, since a stricter test would make some drafts that are already saved unreadable. A pair
// that only `is_same_name` finds stops the mandate instead.
pub fn is_same_saved_name(one: Str, other: Str) -> Bool {
  unicode.name_key(saved_form(one)) == unicode.name_key(saved_form(other))
}

fn saved_form(text: Str) -> Text { unicode.trim(text).words().map(word => "{word}").join(" ") }

// The text with one plain space between its words, and none round them.
pub fn tidy(text: Str) -> Text { unicode.words(text).join(" ") }

pub fn capitalized(text: Str) -> Text {
  if text.bytes.first() is not some('a'..='z') { return text }
  text[..1].upper_ascii() + text[1..]
}

// The rules compare islands and offices exactly, so a name that's already in use keeps its
// spelling.
pub fn respelled(typed: Str, known: [Text]) -> Text {
  known.first_where(name => is_same_name(name, typed)) else capitalized(tidy(typed))
}

// The names in their order, without blanks or repeats.
pub fn distinct(names: [Text]) -> List<Text> {
  var kept = List<Text>()
  for name in names {
    if not name.is_empty() and not kept.has(name) { kept.push(name) }
  }

  kept
}
