// The details that head the mandate.
import ../direction { isolated }
import ../form
import ../rules/text_fields { Field }
import ../typing { TextField }

pub view Account() {
  live details = form.draft.details

  <section class="sheet">
    <h2>"Whose account is it?"</h2>
    <div class="fields">
      <Detail
        id="cooperative"
        label="Cooperative"
        dir="auto"
        field={:cooperative}
        text={@details.cooperative}
      />
      <Detail
        label="Home island"
        dir="auto"
        hint="Where payments are made"
        placeholder={isolated(form.draft.home_island())}
        field={:home_island}
        text={@details.home_island}
      />
      <Detail label="Bank" dir="auto" field={:bank} text={@details.bank}/>
      <Detail label="Account number" field={:account} text={@details.account}/>
      <Detail
        label="Currency"
        hint="A sign or a code, such as $ or FJD"
        maxlength="5"
        field={:currency}
        text={@details.currency}
      />
    </div>
  </section>
}

view Detail(label: Str, field: Field, text: Text, hint: Str = "", ...TextField) {
  <label>
    {label}
    <TextField aria-label={label} field={field} text={text} .../>
    if not hint.is_empty() { <small>{hint}</small> }
  </label>
}
