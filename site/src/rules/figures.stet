// Reads an amount as someone types it.
import ./amounts { Limit }
import ./names { tidy }

// Reads "5000", "5,000" or "£5 000". Anything that might have a decimal mark is refused, since
// "5.000", "5,00", "0,500" and "2 500,000" mean very different things in different places.
pub fn read_amount(currency: Str, typed: Str) -> Limit? {
  text = tidy(typed)
  figures = (text.strip_prefix(currency) else text).trim()
  parts = figures.split(if figures.has(' ') { ' ' } else { ',' }).list()
  if parts.size > 1 and not (1 <= parts[0].size <= 3 and parts[1..].all(it => it.size == 3)) {
    return none
  }

  if parts.size > 1 and parts[0].starts_with("0") { return none }
  Limit.of(try parts.join("").parse_digits(10))
}
