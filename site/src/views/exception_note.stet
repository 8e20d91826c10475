// Whose signatures don't count for some payees in one band, and whether they use its stand-in.
import ../lists
import ../rules/exceptions { Exception }
import ../rules/review { Review }
import ../words

// `children` lists the stand-in's groups, and is drawn only if there are some. A list that has a
// line isn't introduced by its number of groups.
pub view ExceptionNote(
  review: Review,
  exception: Exception,
  has_a_line: Bool = false,
  children: view(),
) {
  terms = exception.terms

  <div class="exception">
    <p>
      "On a payment to "<Payees review={review} places={exception.payees}/>", "
      if terms.aside.size == 1 {
        "{words.officers(review, terms.aside)}'s signature doesn't count."
      } else {
        "the signatures of {words.officers(review, terms.aside)} don't count."
      }
      if terms.groups.is_empty() {
        " "<span class="danger">"No group can sign."</span>
      } else if terms.stand_in is not none {
        " The stand-in applies, and {these_groups(terms.groups.size, has_a_line)} can sign instead:"
      }
    </p>
    if terms.stand_in is not none and not terms.groups.is_empty() { children() }
  </div>
}

fn these_groups(count: Int, has_a_line: Bool) -> Text {
  if has_a_line { return "any of these groups" }
  if count == 1 { "this group" } else { "any one of these {count} groups" }
}

// Each name is in bold by itself, since a firm's may have a comma or an "or" in it.
view Payees(review: Review, places: List<Int>) {
  live names = places.filter_map(place => review.payees.get(place).map(it => Text(it.name)))

  for at, piece in lists.pieces(@names, "or") key at { {piece.link}<strong>{piece.name}</strong> }
}
