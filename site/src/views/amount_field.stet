// A field for a whole amount of money.
import ../form
import ../rules/text_fields { Field }
import ../typing { TextField }

pub view AmountField(label: Str, field: Field, amount: Int) {
  <span class="input amount">
    <span aria-hidden="true">{form.draft.details.currency}</span>
    <TextField
      aria-label={label}
      inputmode="numeric"
      autocomplete="off"
      field={field}
      text={amount.with_commas()}
    />
  </span>
}
