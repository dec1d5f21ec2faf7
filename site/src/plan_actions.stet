// The buttons under a plan, which copy its runbook or apply it to the board.
import icons { Icon }
import widgets/toasts
import ./applying
import ./rehearsal { Subject }
import ./runbook { drain_runbook, upgrade_runbook }
import ./store
import ./upgrade { Upgrade }

pub view PlanActions(subject: Subject) {
  <footer>
    <CopyButton on.click={copy_runbook(drain_runbook(subject.attempt))}/>
    <button
      data-tip="Makes these moves on the board, and closes {subject.name} for its upgrade."
      on.click={apply(subject)}
    >
      <Icon name={icons.check}/>
      "Apply to board"
    </button>
  </footer>
}

pub view UpgradeActions(plan: Upgrade) {
  <footer><CopyButton on.click={copy_runbook(upgrade_runbook(plan))}/></footer>
}

view CopyButton(...button) {<button ...><Icon name={icons.clipboard_list}/>"Copy runbook"</button>}

action copy_runbook(runbook: Text) {
  skip if running

  if await Clipboard.write(runbook) {
    toasts.show("The runbook is on your clipboard.", kind: :success)
  } else {
    toasts.show("This browser wouldn't copy the runbook.", kind: :error)
  }
}

fn apply(subject: Subject) {
  store.change_or_explain(it => applying.carry_out(edit it, subject.attempt))
  Window.focus("plan-title")
}
