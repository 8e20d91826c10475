// The details that head the mandate.
import ../direction { isolated }
import ../form
import ../rules/draft { Details }
import ../rules/names { tidy }
import ../rules/spellings { set_home_island }
import ../words
import ./text_field { TextField }

pub view Account() {
  live details = form.draft.details

  fn set(changed: Details) { form.change((edit draft) => draft.details = copy changed) }

  <section class="sheet">
    <h2>"Whose account is it?"</h2>
    <div class="fields">
      <Detail
        id="cooperative"
        label="Cooperative"
        dir="auto"
        text={@details.cooperative}
        on.set={set(Details { ..@details, cooperative: value })}
      />
      <Detail
        label="Home island"
        dir="auto"
        hint="Where payments are made"
        placeholder={isolated(form.draft.home_island())}
        text={@details.home_island}
        on.set={form.change((edit draft) => set_home_island(edit draft, value))}
      />
      <Detail
        label="Bank"
        dir="auto"
        text={@details.bank}
        on.set={set(Details { ..@details, bank: value })}
      />
      <Detail
        label="Account number"
        text={@details.account}
        on.set={set(Details { ..@details, account: value })}
      />
      <Detail
        label="Currency"
        hint="A sign or a code, such as $ or FJD"
        maxlength="5"
        text={@details.currency}
        on.set={set(Details { ..@details, currency: value })}
      />
    </div>
  </section>
}

view Detail(label: Str, text: Text, hint: Str = "", on.set: Text, ...TextField) {
  <label>
    {label}
    <TextField aria-label={label} text={text} on.set={on.set(tidy(value))} .../>
    if not hint.is_empty() { <small>{hint}</small> }
  </label>
}
