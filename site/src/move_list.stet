// The moves of an attempt and the restarts after them, each with the figures that show it to be
// safe.
import icons { Icon }
import ./moves { Move }
import ./rehearsal { Subject }
import ./restarts { restarts_after }
import ./store
import ./unbroken { Unbroken }
import ./wording

pub view MoveList(subject: Subject) {
  <ol class="moves">
    for at, move in subject.attempt.moves key move.replica.label() {
      <li data-color={store.cluster.services.get(move.replica.service)?.color}>
        <MoveDetails move={move} source={subject.name} scene={at + 1}/>
      </li>
    }
    if subject.is_round {
      <li>
        <div class="upgrade">
          <b><Unbroken text={wording.upgrade_title(subject.name)}/></b>
          <span>{wording.upgrade_instruction}</span>
        </div>
      </li>
    }
  </ol>
}

view MoveDetails(move: Move, source: Str, scene: Int) {
  <button
    class="plain move"
    aria-pressed={rehearsal.scene == scene}
    on.click={rehearsal.show(scene)}
  >
    <b><Unbroken text={wording.move_title(move)}/></b>
    <span><Unbroken text={wording.instruction(move, source)}/></span>
    for check in wording.checks(move, source, store.cluster.services) key check.text {
      <small class.warning={check.is_warning}>
        if check.is_warning { <Icon name={icons.triangle_alert}/> }
        <span><Unbroken text={check.text}/></span>
      </small>
    }
  </button>
}

// These come after the upgrade, so a rehearsal has no scenes for them.
pub view RestartList(subject: Subject) {
  live restarts = restarts_after(subject.attempt)
  live services = subject.attempt.start.services

  if @restarts.is_empty() { return }
  <h3><Unbroken text={wording.restarts_heading(subject.name)}/></h3>
  <ol start={subject.attempt.moves.size + (if subject.is_round { 2 } else { 1 })}>
    for restart in @restarts key restart.replica.label() {
      <li data-color={@services[restart.replica.service].color}>
        <div class="restart">
          <b><Unbroken text={wording.restart_title(restart, subject.name)}/></b>
          for check in wording.restart_checks(restart, subject.source, @services) {
            <small><Unbroken text={check}/></small>
          }
        </div>
      </li>
    }
  </ol>
}
