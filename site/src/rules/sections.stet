// What the mandate sets out for each band, worked out once for all of its parts.
import ./exceptions { Exception, exceptions }
import ./lines { Listing, band_listing, stand_in_listing }
import ./mandate { Mandate }
import ./review { Band, Review }
import ./signing { Way }

// `listing` has the band's own groups.
pub data Section { band: Band, listing: Listing, clauses: List<Clause> }

// An exception for some payees, with the groups that are listed under it if the stand-in applies.
pub data Clause { exception: Exception, stand_ins: Listing? }

// They're in order, from the smallest amounts to the largest.
pub fn sections_of(mandate: Mandate) -> List<Section> {
  mandate.bands().map(band => section_for(mandate.review, band))
}

fn section_for(review: Review, band: Band) -> Section {
  Section {
    band,
    listing: band_listing(review.roster, band),
    clauses: exceptions(review, band).map(exception => Clause {
      exception,
      stand_ins: stand_in_listing(review.roster, exception.terms),
    }),
  }
}

// The band's stand-in, unless no payee needs it.
pub fn Section.stand_in(self) -> Way? {
  @clauses.filter_map(it => it.exception.terms.stand_in).first()
}

pub fn Section.has_a_line(self) -> Bool {
  not @listing.lines.is_empty() or @clauses.any(it => it.has_a_line())
}

pub fn Clause.has_a_line(self) -> Bool {
  @stand_ins is some(listing) and not listing.lines.is_empty()
}

// Whether the officer at this place is in one of the band's groups, or stands in for some payee.
pub fn Section.has_signer(self, place: Int) -> Bool {
  @band.groups.any(group => group.signers.has(place)) or @clauses.any(it => {
    terms = it.exception.terms
    terms.stand_in is not none and terms.groups.any(group => group.signers.has(place))
  })
}
