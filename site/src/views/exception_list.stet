// Whose signatures don't count for which payees in one band, and who uses its stand-in.
import ../rules/exceptions { Exception }
import ../rules/lines { Listing, stand_in_listing }
import ../rules/review { Band, Review }
import ../words

// `stand_ins` draws the groups that can stand in for some payees. Without `uses_lines`, it's
// given every one of them.
pub view ExceptionList(
  review: Review,
  band: Band,
  exceptions: List<Exception>,
  uses_lines: Bool,
  stand_ins: view(Listing),
) {
  for at, exception in exceptions key at {
    terms = exception.terms
    listing = if uses_lines {
      stand_in_listing(review.roster, band, terms)
    } else {
      Listing { lines: [], groups: terms.groups }
    }
    <div class="exception">
      <p>
        "On a payment to "<Payees review={review} places={exception.payees}/>", "
        if terms.aside.size == 1 {
          "{words.names(review, terms.aside)}'s signature doesn't count."
        } else {
          "the signatures of {words.names(review, terms.aside)} don't count."
        }
        if terms.groups.is_empty() {
          " "<span class="danger">"No group can sign."</span>
        } else if terms.uses_stand_in {
          " The stand-in applies, and {these_groups(listing)} can sign instead:"
        }
      </p>
      if terms.uses_stand_in and not terms.groups.is_empty() { stand_ins(listing) }
    </div>
  }
}

fn these_groups(listing: Listing) -> Text {
  if not listing.lines.is_empty() { return "any of these groups" }
  if listing.groups.size == 1 {
    "this group"
  } else {
    "any one of these {listing.groups.size} groups"
  }
}

// Each name is in bold by itself, since a firm's may have a comma or an "or" in it.
view Payees(review: Review, places: List<Int>) {
  live names = places.filter_map(place => review.payees.get(place).map(it => Text(it.name)))
  live semicolons = words.needs_semicolons(@names)

  for at, name in @names key at {
    {words.link_before(at, @names.size, "or", @semicolons)}
    <strong>{words.isolated(name)}</strong>
  }
}
