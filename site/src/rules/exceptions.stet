// How a band differs for its payees, as the mandate and the instruction's card set it out.
import ./payments { Terms, are_terms, stands_aside, terms_for }
import ./review { Band, Review, is_worked_out }

// Payees, by their positions in the review, who are all paid on the same terms.
pub data Exception { payees: List<Int>, terms: Terms }

pub fn exceptions(review: Review, band: Band) -> List<Exception> {
  claim if is_worked_out(review.roster, band) {
    every exception in result { is_true_of_each(review, band, exception) }
  }

  // Nobody is left out if anyone stands aside for them, and the same terms aren't given twice.
  claim if is_worked_out(review.roster, band) {
    every at in 0..review.payees.size { is_covered(review, band, result, at) }
  }

  claim every later, one in result {
    every earlier in 0..later { one.terms != result[earlier].terms }
  }

  var found = List<Exception>()
  if band.instruction.rule.aside == :nobody { return found }
  for at, payee in review.payees {
    terms = terms_for(review.roster, band, payee)
    if terms.aside.is_empty() { continue }
    match found.find_where(it => it.terms == terms) {
      some(same) => found[same].payees.push(at)
      none => found.push(Exception { payees: [at], terms })
    }
  }

  found
}

pub spec fn is_true_of_each(review: Review, band: Band, exception: Exception) -> Bool {
  every at in exception.payees {
    0 <= at < review.payees.size
      and are_terms(review.roster, band, review.payees[at], exception.terms)
  }
}

pub spec fn is_covered(review: Review, band: Band, found: [Exception], at: Int) -> Bool {
  0 <= at < review.payees.size
    and ((any exception in found { exception.payees.has(at) }) or every place: Int {
      not stands_aside(review.roster, band.instruction.rule, review.payees[at], place)
    })
}
