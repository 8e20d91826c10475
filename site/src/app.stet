// A bank form that turns a cooperative's signing instructions into the groups who can sign.
import browser
import icons { Icon }
import widgets/dialog
import widgets/shortcuts { Command }
import widgets/tabs
import widgets/toasts
import ./form
import ./steps { Step }
import ./views/findings_panel { FindingsPanel, Status }
import ./views/finishing { Finishing }
import ./views/instructions { Instructions }
import ./views/people { People }
import ./views/toolbar { Toolbar, UnreadableNotice, Welcome }
import ./views/trial { Trial }

type Shortcut = undo | redo

const commands: List<Command<Shortcut>> = [
  Command { id: :undo, label: "Undo", keys: "mod+z" },
  Command { id: :redo, label: "Redo", keys: "mod+shift+z" },
]

view Page() {
  var listener = shortcuts.Listener()

  fn press(key: KeyEvent) {
    // A text field has an undo of its own.
    if key.in_text_field { return }
    shortcut = @listener.press(key, commands) else return
    match shortcut {
      :undo => form.undo_change()
      :redo => form.redo_change()
    }
  }

  <div on.keydown={press(event)}>
    <Masthead/>
    <Steps/>
    <main class="desk">
      <tabs.Panel id="steps" class="pages"><OpenStep/></tabs.Panel>
      <FindingsPanel/>
    </main>
    <dialog.ConfirmDialog/>
    <toasts.ToastList class="screen-only"/>
  </div>
}

view Masthead() {
  <header class="masthead">
    <div class="title">
      <Icon name={icons.ship_wheel}/>
      <hgroup>
        <h1>"Signing Mandate"</h1>
        <p>"Tell the bank who can sign for what, and see what your instructions really allow."</p>
      </hgroup>
    </div>
    <Toolbar/>
  </header>
}

view Steps() {
  <nav class="steps" id="top" tabindex="-1">
    <tabs.Tabs
      id="steps"
      aria-label="Parts of the form"
      items={Step.all}
      selected={steps.current}
      on.select={steps.open(value)}
    >
      view label(step) {
        <span class="step-number" aria-hidden="true">{Int(step) + 1}</span>{step.label}
      }
    </tabs.Tabs>
    <Status/>
  </nav>
}

view OpenStep() {
  <UnreadableNotice/>
  match steps.current {
    :officers => {
      <Welcome/>
      <People/>
    }
    :instructions => <Instructions/>
    :trial => <Trial/>
    :mandate => <Finishing/>
  }
  if Step.all.get(Int(steps.current) + 1) is some(next) {
    <button class="next outlined screen-only" on.click={steps.show(next, "top")}>
      "Next: {next.label}"<Icon name={icons.arrow_right}/>
    </button>
  }
}
