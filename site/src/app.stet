// A bank form that turns a cooperative's signing instructions into the groups who can sign.
import icons { Icon }
import widgets/tabs
import widgets/toasts
import ./form
import ./steps { Step }
import ./views/findings_panel { FindingsPanel, Status }
import ./views/finishing { Finishing }
import ./views/instructions { Instructions }
import ./views/people { People }
import ./views/trial { Trial }

view Page() {
  <header class="masthead">
    <div class="title">
      <Icon name={icons.ship_wheel}/>
      <hgroup>
        <h1>"Signing Mandate"</h1>
        <p>"Tell the bank who can sign for what, and see what your instructions really allow."</p>
      </hgroup>
    </div>
    <Toolbar/>
  </header>
  <nav class="steps">
    <tabs.Tabs
      id="steps"
      aria-label="Parts of the form"
      items={Step.all}
      selected={steps.current}
      on.select={steps.open(value)}
    >
      view label(step) {
        <span class="step-number" aria-hidden="true">{Int(step) + 1}</span>{step.label}
      }
    </tabs.Tabs>
    <Status/>
  </nav>
  <main class="desk">
    <tabs.Panel id="steps" class="pages">
      match steps.current {
        :officers => <People/>
        :instructions => <Instructions/>
        :trial => <Trial/>
        :mandate => <Finishing/>
      }
    </tabs.Panel>
    <FindingsPanel/>
  </main>
  <toasts.ToastList/>
}

view Toolbar() {
  <div class="row toolbar dark">
    <button class="ghost" disabled={not form.can_undo} on.click={form.undo_change()}>
      <Icon name={icons.undo_2}/>"Undo"
    </button>
    <button class="ghost" disabled={not form.can_redo} on.click={form.redo_change()}>
      <Icon name={icons.redo_2}/>"Redo"
    </button>
  </div>
}
