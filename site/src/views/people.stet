// The first part of the form: the officers, their islands, their families and their payees.
import icons { Icon }
import page
import ../form
import ../rules/committee { Officer, max_officers }
import ../rules/officers { Entry }
import ./account { Account }
import ./chart { Chart, Marker }
import ./families { Families }
import ./officer_dialog { OfficerDialog }
import ./payee_list { PayeeList }

pub view People() {
  <Officers/>
  <Families/>
  <PayeeList/>
  <Account/>
}

view Officers() {
  var editing: Entry? = none
  live count = form.draft.committee.officers.size

  <section class="sheet">
    <header>
      <hgroup>
        <h2>"Who are the officers?"</h2>
        <p>
          if @count >= max_officers {
            "The form has room for {max_officers} officers. Pick someone to change their details."
          } else {
            "Enter each person once, with every office that they hold. Pick someone to change their details."
          }
        </p>
      </hgroup>
      <button
        class="primary"
        disabled={@count >= max_officers}
        on.click={@editing = Entry { id: page.uuid() }}
      >
        <Icon name={icons.user_plus}/>"Add officer"
      </button>
    </header>
    if @count == 0 {
      <p class="empty">
        "There are no officers yet. Add the first, and their island will appear here."
      </p>
    } else {
      <Chart>
        view person(place) {
          officer = form.draft.committee.officers.get(place) else return
          <button
            class="plain"
            aria-label="Change {officer.name}"
            on.click={@editing = entry_for(officer)}
          >
            <Marker place={place}/>
          </button>
        }
      </Chart>
    }
  </section>
  if @editing is some(entry) {
    <OfficerDialog first={entry} on.close={@editing = none}/>
  }
}

fn entry_for(officer: Officer) -> Entry {
  Entry { id: officer.id, name: officer.name, island: officer.island, offices: officer.offices }
}
