// The last part of the form: the mandate, or why there isn't one yet.
import icons { Icon }
import ../form
import ../rules/mandate { finish }
import ./document { Document }

pub view Finishing() {
  live mandate = finish(form.review)

  if @mandate is some(finished) {
    <section class="sheet screen-only">
      <header>
        <hgroup>
          <h2>"The mandate is ready"</h2>
          <p>"Print it, have each officer give a specimen signature, and take it to the branch."</p>
        </hgroup>
        <button class="primary" on.click={Window.print()}>
          <Icon name={icons.printer}/>"Print"
        </button>
      </header>
    </section>
    <Document mandate={finished}/>
  } else {
    <section class="sheet unfinished">
      <Icon name={icons.file_lock}/>
      <h2>"The mandate can't be finished yet"</h2>
      <p class="muted">
        "It needs the cooperative's name, a different name for each officer and payee, exactly one instruction for every whole amount, and a group that can sign under each, whoever is paid. Nobody may be called “Anyone else”, no instruction may name a former officer, and each payee has to be connected to an officer. "
        "It will appear here once you've dealt with everything under “To mend first”."
      </p>
    </section>
  }
}
