// The moves of an attempt, each with the figures that show it to be safe.
import ./moves { Move }
import ./rehearsal { Subject }
import ./store
import ./wording

pub view MoveList(subject: Subject) {
  <ol class="moves">
    for at, move in subject.attempt.moves key move.replica.label() {
      <li data-color={store.cluster.services.get(move.replica.service)?.color}>
        <MoveDetails move={move} source={subject.name} scene={at + 1}/>
      </li>
    }
  </ol>
}

view MoveDetails(move: Move, source: Str, scene: Int) {
  <button
    class="plain move"
    aria-pressed={rehearsal.scene == scene}
    on.click={rehearsal.show(scene)}
  >
    <b>{wording.move_title(move)}</b>
    <span>{wording.instruction(move, source)}</span>
    for check in wording.checks(move, store.cluster.services) { <small>{check}</small> }
  </button>
}
