// The first part of the form: the officers, their islands and their families.
import ./chart { Chart, Marker }

pub view People() {
  <section class="sheet">
    <header>
      <hgroup>
        <h2>"Who are the officers?"</h2>
        <p>"Enter each person once, with every office that they hold."</p>
      </hgroup>
    </header>
    <Chart>
      view person(place) { <button class="plain"><Marker place={place}/></button> }
    </Chart>
  </section>
}
