// The line above the machines, which sums up their badges or says what a rehearsal is showing.
import ./rehearsal { Subject }
import ./store
import ./wording

pub view Summary() {
  <header class="summary">
    <div aria-live="polite">
      if rehearsal.is_under_way and rehearsal.subject is some(subject) {
        <Caption subject={subject}/>
      } else {
        <h2>{wording.headline(store.attempts)}</h2>
        <p>"Each badge rehearses taking that machine away. Click one to see how it goes."</p>
      }
    </div>
    if rehearsal.is_under_way {
      <button on.click={rehearsal.show(0)}>"Back to the board"</button>
    } else {
      <label data-tip="A copy with nowhere to go may be stopped, if its service stays at its minimum or above.">
        <input
          type="checkbox"
          role="switch"
          checked={store.may_pause}
          on.change={store.set_may_pause(checked)}
        />
        "Let spare copies pause"
      </label>
    }
  </header>
}

view Caption(subject: Subject) {
  if rehearsal.move is some(move) {
    <h2>"Move {rehearsal.scene} of {rehearsal.move_count}: {wording.move_title(move)}"</h2>
    if move.to is none {
      <p>"It stops with no replacement, and stays stopped until you place it again."</p>
    } else {
      <p>"It occupies both machines until its replacement has started."</p>
    }
  } else {
    if subject.attempt.stuck is some(stuck) {
      <h2>"Here {stuck.replica.label()} gets stuck"</h2>
    } else {
      <h2>"{subject.name} would be empty"</h2>
    }
    <p>"This is a rehearsal. Your board hasn't changed."</p>
  }
}
