import ../words { money }

test "an amount may have its sign and its thousands marked" {
  for typed in ["12500", "12,500", " £12 500 ", "12\u{202f}500"] {
    expect read_amount("£", typed) == 12_500
  }
}

test "an amount that could be misread is refused" {
  for typed in [
    "", "5.000", "5,00", "499.50", "-5", "5k", ",500", "1000,000", "1000000000000", "0,500",
  ] {
    expect read_amount("£", typed) is none
  }
}

test "a comma after thousands that are spaced is a decimal mark" {
  expect read_amount("TND", "2 500,000") is none
}

const figure_groups: List<Text> = ["0", "5", "50", "000", "050", "500", "5000"]
const marks: List<Text> = [",", " ", "."]

// Tries every way to put up to three groups of figures together.
test "figures with marks among them are read only if that's how the amount is written" {
  var typings = copy figure_groups
  for _ in 0..2 {
    typings = typings.flat_map(start => {
      marks.flat_map(mark => figure_groups.map(group => "{start}{mark}{group}"))
    })

    for typed in typings {
      figures = typed.replace(",", "").replace(" ", "").replace(".", "")
      amount = figures.to_int() else panic("only figures are left")
      is_proper = typed == amount.with_commas() or typed == amount.with_commas().replace(",", " ")
      expect (typed, read_amount("£", typed))
        == (typed, if is_proper { Limit.of(amount) } else { none })
    }
  }
}

test "any amount that's shown reads back" (amount: Limit) {
  for currency in ["£", "FJD", ""] {
    expect read_amount(currency, money(currency, amount)) == amount
  }
}
