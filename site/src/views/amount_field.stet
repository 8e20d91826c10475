// A field for a whole amount of money.
import widgets/toasts
import ../form
import ../rules/amounts { Limit, max_limit }
import ../rules/figures { read_amount }
import ../words
import ./text_field { TextField }

// If what's typed isn't an amount, the field goes back to the one that it had.
pub view AmountField(label: Str, amount: Int, on.set: Limit) {
  live currency = form.draft.details.currency

  fn refuse(typed: Str) {
    toasts.show(
      "“{typed}” wasn't entered. Use a whole amount of up to 12 figures, such as 2,500.",
      kind: :error,
    )
  }

  <span class="input amount">
    <span aria-hidden="true">{@currency}</span>
    <TextField
      aria-label={label}
      inputmode="numeric"
      autocomplete="off"
      text={amount.with_commas()}
      on.set={if read_amount(@currency, value) is some(read) { on.set(read) }}
      on.finish={if read_amount(@currency, value) is none { refuse(value) }}
    />
  </span>
}
