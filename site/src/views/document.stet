// The mandate that's printed for the branch. It can only be drawn from a finished Mandate.
import fields
import extra/data_table
import ../direction { isolated }
import ../findings
import ../rules/examples { worked_examples }
import ../rules/lines { Listing }
import ../rules/mandate { Mandate }
import ../rules/names { capitalized }
import ../rules/review { Band, Review }
import ../rules/sections { Clause, Section, sections_of }
import ../rules/warnings { find_warnings }
import ../verdicts
import ../words
import ./exception_note { ExceptionNote }

pub view Document(mandate: Mandate) {
  live details = mandate.review.draft.details
  live sections = sections_of(mandate)

  <article class="document light">
    <header>
      <p class="eyebrow">"Signing mandate"</p>
      <h2>{isolated(@details.cooperative)}</h2>
      <dl>
        <div><dt>"To"</dt><dd>{isolated(@details.bank)}</dd></div>
        <div><dt>"Account"</dt><dd>{@details.account}</dd></div>
      </dl>
    </header>
    <Directions
      has_payees={mandate.review.bands.any(band => band.instruction.rule.aside != :nobody)}
      has_lines={@sections.any(section => section.has_a_line())}
    />
    <Signatories review={mandate.review} sections={@sections}/>
    for at, section in @sections key section.band.instruction.id {
      <BandSection review={mandate.review} section={section} letter={band_letter(at)}/>
    }
    <Notes review={mandate.review}/>
    <Adoption/>
  </article>
}

fn band_letter(at: Int) -> Text { "{Char(u8(65 + at))}" }

view Directions(has_payees: Bool, has_lines: Bool) {
  <section>
    <h3>"How to check a payment"</h3>
    <ol>
      <li>
        "Find the band for its amount, after rounding up to a whole amount. Every whole amount is in exactly one band, and each band includes both its limits."
      </li>
      if has_payees {
        <li>
          "Check the payee. If the band names them among its payees, leave out the signatures that don't count. If the stand-in applies to them, use the groups that are listed under their name in place of the band's. Anyone else is paid on the band's groups as they stand."
        </li>
        <li>
          "Pay it only if everyone in one of the groups that apply has signed, and all their signatures count. Extra signatures do no harm, even those that don't count."
        </li>
      } else {
        <li>
          "Pay it only if everyone in one of that band's groups has signed. Extra signatures do no harm."
        </li>
      }
      if has_lines {
        <li>
          "A line that says “any … of” stands for several groups. Each is made of everyone who is named before “any”, with as many different people as it says from those named after “of”."
        </li>
      }
      <li>"Count each person once, however many offices they hold."</li>
    </ol>
  </section>
}

data Signatory { name: Text, offices: Text, island: Text, bands: Text, specimen: Text = "" }
Signatory is fields.Fields

view Signatories(review: Review, sections: List<Section>) {
  live columns = [
    column("name", "Name"),
    column("offices", "Offices"),
    column("island", "Island"),
    column("bands", "Signs in bands"),
    data_table.column("specimen", "Specimen signature", sortable: false, cell_class: "specimen"),
  ]
  live rows = List.filled_by(review.roster.size, place => signatory(review, sections, place))
  live table = data_table.table(@rows, row => row.name, @columns)

  <section class="signatories">
    <h3>"The officers"</h3>
    <data_table.Table table={@table} label="The officers" cards={false}/>
  </section>
}

fn signatory(review: Review, sections: [Section], place: Int) -> Signatory {
  officer = review.officer(place)
  var letters = List<Text>()
  for at, section in sections {
    if section.has_signer(place) { letters.push(band_letter(at)) }
  }

  Signatory {
    name: isolated(officer.name),
    offices: officer.offices.map(isolated).join(", "),
    island: isolated(officer.island),
    bands: if letters.is_empty() { "None" } else { letters.join(", ") },
  }
}

view BandSection(review: Review, section: Section, letter: Str) {
  band = section.band
  has_exceptions = not section.clauses.is_empty()

  <section class="band" aria-label="Band {letter}">
    <h3>
      <span class="letter">"Band {letter}"</span>
      " {capitalized(words.span(review.draft.details.currency, band.span))}"
    </h3>
    <p class="rule">
      "Signed by {words.rule(review.draft.committee, band.instruction.rule)}."
      if band.instruction.rule.bars_relatives { " No two of them may be of one family." }
      if has_exceptions {
        " For the payees named below, {band.instruction.rule.aside.label} stand aside."
      }
      if section.stand_in() is some(way) {
        " Where that leaves no group, the stand-in is {words.way(review.draft.committee, way)}."
      }
    </p>
    <h4>
      if not section.listing.lines.is_empty() {
        "Any of these groups can sign"
      } else if band.groups.size == 1 {
        "The only group that can sign"
      } else {
        "Any one of these {band.groups.size} groups can sign"
      }
      if has_exceptions { ", except as set out for the payees below" }
    </h4>
    <ol class="groups"><Entries review={review} listing={section.listing}/></ol>
    if has_exceptions {
      <h4>"Payees in band {letter}"</h4>
      for at, clause in section.clauses key at { <PayeeClause review={review} clause={clause}/> }
    }
    <Examples review={review} band={band} letter={letter}/>
  </section>
}

view PayeeClause(review: Review, clause: Clause) {
  <ExceptionNote review={review} exception={clause.exception} has_a_line={clause.has_a_line()}>
    if clause.stand_ins is some(listing) {
      <ul class="stand-ins"><Entries review={review} listing={listing}/></ul>
    }
  </ExceptionNote>
}

view Entries(review: Review, listing: Listing) {
  for at, line in listing.lines key at { <li class="line">{words.line(review, line)}</li> }
  for at, group in listing.groups key at { <li>{words.signers(review, group.signers)}</li> }
}

data ExampleRow { amount: Text, payee: Text, signers: Text, answer: Text, reason: Text }
ExampleRow is fields.Fields

view Examples(review: Review, band: Band, letter: Str) {
  live has_payees = band.instruction.rule.aside != :nobody
  live columns = [
    data_table.column("amount", "Amount", sortable: false, numeric: true),
    column("payee", "Pay to"),
    column("signers", "Signatures"),
    column("answer", "Answer"),
    column("reason", "Why"),
  ].filter(it => @has_payees or it.field != "payee")
  live rows = worked_examples(review, band).map(example => ExampleRow {
    amount: words.money(review.draft.details.currency, example.amount),
    payee: isolated(example.payee.name),
    signers: if example.people.is_empty() { "None" } else { words.signers(review, example.people) },
    answer: verdicts.heading(example.verdict),
    reason: verdicts.explain(review, example.verdict, example.people, payee: example.payee),
  })

  live table = data_table.table(@rows, row => "{row.amount} {row.payee} {row.signers}", @columns)

  <div class="examples" class.to-payees={@has_payees}>
    <h4>"Worked examples for band {letter}"</h4>
    <data_table.Table table={@table} label="Worked examples for band {letter}">
      view cell(row, field) {
        if field == "answer" {
          <strong class={if row.answer == "Pay" { "success" } else { "danger" }}>
            {row.answer}
          </strong>
        } else {
          "{@table.cell_text(row, field)}"
        }
      }
    </data_table.Table>
  </div>
}

// A printed table has nothing to sort, and has to wrap its text to fit the sheet.
fn column(field: Str, label: Str) -> data_table.Column {
  data_table.column(field, label, sortable: false, cell_class: "wrap")
}

view Notes(review: Review) {
  live notes = find_warnings(review).map(warning => findings.for_warning(review, warning))

  if not @notes.is_empty() {
    <section class="notes">
      <h3>"For the committee to note before signing"</h3>
      <ul>
        for at, note in @notes key at { <li><strong>"{note.title}."</strong>" {note.detail}"</li> }
      </ul>
    </section>
  }
}

view Adoption() {
  <section class="adoption">
    <h3>"Adoption"</h3>
    <p>
      "The committee has resolved that the bank should act on this mandate, in place of any earlier one."
    </p>
    <div class="blanks">
      <span>"Date of the meeting"</span><span>"Chair of the meeting"</span><span>"Secretary"</span>
    </div>
  </section>
}
