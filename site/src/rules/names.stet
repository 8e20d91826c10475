// The names of people, islands and offices, as someone types them.
import unicode

// Case and spaces count for nothing in a name, and nor do characters that can't be seen, or the
// shape of an apostrophe or a hyphen.
pub fn is_same_name(one: Str, other: Str) -> Bool { key_of(one) == key_of(other) }

pub fn has_same_name(names: [Text], name: Str) -> Bool { names.any(it => is_same_name(it, name)) }

fn key_of(name: Str) -> Text {
  visible = unicode.split_where(name, unicode.is_default_ignorable).join("")
  var key = ""
  for mark in caseless(unicode.words(visible).join("")).chars { key.push_char(plain(mark)) }
  key
}

// I is the capital of both i and the Turkish ı, and İ is that of i, so all four are one letter.
fn caseless(text: Str) -> Text {
  unicode.name_key(text.replace("ı", "i")).replace("i\u{307}", "i")
}

// Gives ' or - for the apostrophes and hyphens that README.md lists. The ʻokina of Pacific names,
// U+02BB, is among them, since it's usually typed as an apostrophe.
fn plain(mark: Char) -> Char {
  match mark {
    '\u{60}' | '\u{b4}' | '\u{2b9}' | '\u{2bb}'..='\u{2bf}' | '\u{2018}' | '\u{2019}' | '\u{201b}'
      | '\u{2032}' | '\u{a78c}' | '\u{ff07}' => '\''
    '\u{2010}'..='\u{2014}' | '\u{2212}' => '-'
    else => mark
  }
}

// A type's claim has to say that the comparison returns, or all that relies on it would assume so.
pub spec fn are_told_apart(one: Str, other: Str) -> Bool {
  is_same_name(one, other) returns _ and not is_same_name(one, other)
}

// What a saved draft is held to. It knows only ASCII's spaces inside a name, and has to stay that
// way, since a stricter test would make some drafts that are already saved unreadable. A pair
// that only `is_same_name` finds stops the mandate instead.
pub fn is_same_saved_name(one: Str, other: Str) -> Bool {
  unicode.name_key(saved_form(one)) == unicode.name_key(saved_form(other))
}

fn saved_form(text: Str) -> Text { unicode.trim(text).words().map(word => "{word}").join(" ") }

// The text with one plain space between its words, and none round them.
pub fn tidy(text: Str) -> Text { unicode.words(text).join(" ") }

pub fn capitalized(text: Str) -> Text {
  if text.bytes.first() is not some('a'..='z') { return text }
  text[..1].upper_ascii() + text[1..]
}

// The spelling that each of some names goes by. Of those that read the same, it's the first.
pub type Spellings { by_key: Map<Text, Text> }
  // Without `returns`, every claim that relies on this one would have to assume it.
  claim every key, name in @by_key {
    key_of(name) returns _ and key_of(name) == key and name != ""
  }

pub fn Spellings.new(names: [Text]) -> Spellings {
  claim every name in names { name == "" or result.knows(name) }

  var by_key = Map<Text, Text>()
  for name in names {
    key = key_of(name)
    if name != "" and not by_key.has(key) { by_key[key] = name }
  }

  Spellings { by_key }
}

pub spec fn Spellings.knows(self, name: Str) -> Bool {
  key_of(name) returns _ and @by_key.has(key_of(name))
}

pub spec fn Spellings.keeps(self, name: Str) -> Bool {
  key_of(name) returns _ and (@by_key.get(key_of(name)) else name) == name
}

// A name that isn't among them stays as it is.
pub fn Spellings.of(self, name: Str) -> Text {
  claim is_same_name(result, name) and (name == "" or result != "")
  claim @keeps(result) and @knows(result) == @knows(name)

  @by_key.get(key_of(name)) else name
}

pub fn Spellings.all(self) -> List<Text> { @by_key.values() }

// A name that's already in use keeps its spelling.
pub fn respelled(typed: Str, known: [Text]) -> Text {
  known.first_where(name => is_same_name(name, typed)) else capitalized(tidy(typed))
}

// Those of the typed names that spell one of `own` in a new way.
pub fn retyped(typed: [Text], own: [Text]) -> List<Text> {
  typed
    .filter(name => not own.has(name) and has_same_name(own, name))
    .map(name => capitalized(tidy(name)))
}

// The names in their order, without blanks or repeats.
pub fn distinct(names: [Text]) -> List<Text> {
  claim every name: Text { result.has(name) == (name != "" and names.has(name)) }

  var kept = List<Text>()
  for name in names {
    if not name.is_empty() and not kept.has(name) { kept.push(name) }
  }

  kept
}
