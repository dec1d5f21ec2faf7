// The line above the machines, which sums up their badges or says what a rehearsal is showing.
import icons { Icon }
import ./rehearsal { Subject }
import ./store
import ./wording

// The label shows this to a pointer, and the switch to the keyboard.
const pause_tip =
  "A copy with nowhere to go may be stopped, if its service stays at its minimum or above."

pub view Summary() {
  <header class="summary">
    <div aria-live="polite">
      if rehearsal.is_under_way and rehearsal.subject is some(subject) {
        <Caption subject={subject}/>
      } else {
        <h2>{wording.headline(store.attempts)}</h2>
        <Hint/>
      }
    </div>
    if not rehearsal.is_under_way {
      <label data-tip={pause_tip}>
        <input
          type="checkbox"
          role="switch"
          data-tip={pause_tip}
          checked={store.may_pause}
          on.change={store.set_may_pause(checked)}
        />
        "Let spare copies pause"
      </label>
      <button id="plan-upgrade" on.click={rehearsal.open_upgrade()}>
        <Icon name={icons.list_ordered}/>
        "Plan the upgrade"
      </button>
    }
  </header>
}

view Hint() {
  <p>
    if store.is_example {
      "This is an example. Click a machine's badge, drag a copy, or "
      <button class="link" on.click={store.leave_example()}>"start your own board"</button>
      "."
    } else {
      "Each badge rehearses taking that machine away. Click one to see how it goes."
    }
  </p>
}

view Caption(subject: Subject) {
  if rehearsal.move is some(move) {
    <h2>"Move {rehearsal.scene} of {rehearsal.move_count}: {wording.move_title(move)}"</h2>
    if move.kind is :transfer(_) {
      <p>"It occupies both machines until its replacement has started."</p>
    } else if subject.is_round {
      <p>"It stops with no replacement, and starts again once {subject.name} is back."</p>
    } else {
      <p>"It stops with no replacement, and stays stopped until you place it again."</p>
    }
  } else if subject.attempt.stuck is some(stuck) {
    <h2>"Here {stuck.replica.label()} gets stuck"</h2>
  } else {
    <h2>"{subject.name} would be empty"</h2>
  }
}
