// Punctuates the lists in the form's sentences. Officers and payees are given by their names as
// they were typed, and only this file decides whether commas or semicolons part them.
import ./direction { isolated }

// A list of anything but officers or payees, as in "A", "A and B" or "A, B and C".
pub fn of_things(things: [Text], last_link: Str = "and") -> Text {
  List
    .filled_by(things.size, at => link_before(at, things.size, last_link, :comma) + things[at])
    .join("")
}

// Officers or payees, as in "Ana, Bo and Cal" or "John Tait, Jr.; Ana; and Bo".
pub fn of_names(names: [Text], last_link: Str = "and") -> Text {
  pieces(names, last_link).map(piece => piece.link + piece.name).join("")
}

// Officers with a remark on each, as in "Bo from Waya and Cal from Yell". A comma in a remark
// changes nothing.
pub fn of_names_with(names: [Text], remarks: [Text]) -> Text {
  require remarks.size == names.size

  listed = pieces(names, "and")
  List.filled_by(listed.size, at => "{listed[at].link}{listed[at].name} {remarks[at]}").join("")
}

// A name as it's drawn, and the `link` that goes before it.
pub data Piece { link: Text, name: Text }

// The pieces of `of_names`, for a view that draws each name by itself.
pub fn pieces(names: [Text], last_link: Str) -> List<Piece> {
  mark = mark_between(names)
  List.filled_by(names.size, at => Piece {
    link: link_before(at, names.size, last_link, mark),
    name: isolated(names[at]),
  })
}

// Officers who sign together, as in "Ana + Bo".
pub fn of_signers(names: [Text]) -> Text { names.map(isolated).join(" + ") }

// Names a few groups and counts the `others`, as in "Ana + Bo, or Cal + Dee, or 3 other groups,".
// Groups of one are just a list of officers.
pub fn of_groups(groups: [List<Text>], others: Int) -> Text {
  mark: Mark = if groups.all(it => it.size == 1) {
    mark_between(groups.map(it => it[0]))
  } else {
    :comma
  }

  var named = groups.map(of_signers)
  if others > 0 { named.push("{others} other groups") }
  named.join("{mark.sign} or ") + if named.size > 1 { "," } else { "" }
}

table Mark  | sign: Str {
  comma     | ","
  semicolon | ";"
}

// A name that has a comma, which may be an Arabic or an East Asian one, would read as two.
fn mark_between(names: [Text]) -> Mark {
  has_comma = names.any(name => [",", "،", "，", "、"].any(comma => name.contains(comma)))
  if has_comma { :semicolon } else { :comma }
}

fn link_before(at: Int, count: Int, last_link: Str, mark: Mark) -> Text {
  if at == 0 { return "" }
  if at < count - 1 { return "{mark.sign} " }
  if mark == :semicolon { "; {last_link} " } else { " {last_link} " }
}
