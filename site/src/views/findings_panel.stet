// What the form has found, beside whichever part is being filled in.
import icons { Icon }
import page
import widgets/toasts
import ../findings { Finding }
import ../form
import ../rules/mandate { Blocker }
import ../rules/repairs { Repair }
import ../rules/warnings { Warning }
import ../steps

pub view FindingsPanel() {
  <aside class="findings" id="findings" tabindex="-1" aria-label="Findings">
    if form.blockers.is_empty() {
      <p class="all-clear">
        <Icon name={icons.circle_check}/>
        "Every whole amount falls in exactly one band, and every band can be signed."
      </p>
    } else {
      <h2>"To mend first"</h2>
      <ul class="blockers">
        for blocker in form.blockers key blocker { <BlockerCard blocker={blocker}/> }
      </ul>
    }
    if not form.warnings.is_empty() {
      <h2>"Did the committee mean this?"</h2>
      <ul class="warnings">
        for warning in form.warnings key warning { <WarningCard warning={warning}/> }
      </ul>
    }
  </aside>
}

view BlockerCard(blocker: Blocker) {
  <Card icon={icons.octagon_alert} finding={findings.for_blocker(form.review, blocker)}>
    match blocker {
      :backward(at) | :unsignable(at) | :former_officer(at) | :unpayable(at) => <InstructionLink
        at={at}
      />
      :namesake(:officer, _) | :reserved_name(:officer, _) => <button
        class="link"
        on.click={steps.show(:officers, "top")}
      >
        "See the officers"
      </button>
      :unconnected(_) | :namesake(:payee, _) | :reserved_name(:payee, _) => <button
        class="link"
        on.click={steps.show(:officers, "payees")}
      >
        "See the payees"
      </button>
      :no_name => <button class="link" on.click={steps.show(:officers, "cooperative")}>
        "Enter its name"
      </button>
      :gap(span) => <Repairs offered={repairs.for_gap(form.review, span)}/>
      :overlap(stretch) => {
        offered = repairs.for_overlap(form.review, stretch)
        <Repairs offered={offered}/>
        if offered.is_empty() {
          for at in stretch.covered_by { <InstructionLink at={at}/> }
        }
      }
    }
  </Card>
}

view WarningCard(warning: Warning) {
  live (icon, at) = match warning {
    :one_person(band) | :for_payees(band, :one_person, _) => (icons.user, band)
    :shortcut(band, _) | :for_payees(band, :shortcut | :fewer_signatures, _) =>
      (icons.trending_down, band)
    :one_family(band) | :for_payees(band, :one_family, _) => (icons.house, band)
    :crossing(band) | :for_payees(band, :crossing, _) => (icons.sailboat, band)
    :idle_way(band, _) | :idle_stand_in(band) => (icons.pen_off, band)
  }

  <Card icon={@icon} finding={findings.for_warning(form.review, warning)}>
    if warning is :one_family(band) | :for_payees(band, :one_family, _) {
      <Repairs offered={repairs.for_one_family(form.review, band)}/>
    }
    <InstructionLink at={@at}/>
  </Card>
}

view Card(icon: icons.Drawing, finding: Finding, children: view()) {
  <li>
    <Icon name={icon}/>
    <div>
      <h3>{finding.title}</h3>
      <p>{finding.detail}</p>
      <div class="actions">children()</div>
    </div>
  </li>
}

view Repairs(offered: List<Repair>) {
  for repair in offered key repair {
    <button class="small outlined" on.click={make(repair)}>
      {findings.for_repair(form.review, repair)}
    </button>
  }
}

fn make(repair: Repair) {
  (label, id) = (findings.for_repair(form.review, repair), page.uuid())
  form.change((edit draft) => repairs.apply(edit draft, repair, id))

  // A new instruction still needs its signers to be chosen.
  match form.draft.instructions.find_where(it => it.id == id) {
    some(at) => steps.show_instruction(at + 1)
    none => toasts.show("Done: {label}.", kind: :success)
  }
}

view InstructionLink(at: Int) {
  <button class="link" on.click={steps.show_instruction(at + 1)}>"See instruction {at + 1}"</button>
}

// A count of the findings, which stays in sight when they don't.
pub view Status() {
  <button class="plain summary" on.click={steps.show(steps.current, "findings")}>
    if form.blockers.is_empty() {
      <span class="badge success">"Ready for the branch"</span>
    } else {
      <span class="badge danger">"{form.blockers.size} to mend"</span>
    }
    if not form.warnings.is_empty() {
      <span class="badge warning">"{form.warnings.size} to consider"</span>
    }
  </button>
}
