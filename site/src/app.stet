// A bank form that turns a cooperative's signing instructions into the groups who can sign.
import icons { Icon }
import ./form
import ./views/people { People }

view Page() {
  <header class="masthead">
    <div class="title">
      <Icon name={icons.ship_wheel}/>
      <hgroup>
        <h1>"Signing Mandate"</h1>
        <p>"Tell the bank who can sign for what, and see what your instructions really allow."</p>
      </hgroup>
    </div>
  </header>
  <main class="desk"><People/></main>
}
