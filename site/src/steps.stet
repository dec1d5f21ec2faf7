// The order and the numbers of a plan's steps. The panel and the runbooks both show this one list.
import ./cluster { Replica }
import ./drain { Attempt }
import ./restarts { restarts_after }
import ./wording { Check }

pub type StepKind = move(Replica) | upgrade | restart(Replica)

pub data Step {
  number: Int,
  kind: StepKind,
  title: Text,
  instruction: Text? = none,
  checks: List<Check> = [],
}

// `leading` has the moves and then, in a round, the upgrade. The `restarts` are numbered on from
// those, and wait until the machine is back.
pub data Steps { leading: List<Step>, restarts: List<Step> }

pub fn Steps.of(attempt: Attempt, is_round: Bool = false) -> Steps {
  (source, services) = (attempt.machine().name, attempt.start.services)
  var steps = Steps { leading: [], restarts: [] }
  for move in attempt.moves {
    steps.leading.push(Step {
      number: steps.next_number(),
      kind: :move(move.replica),
      title: wording.move_title(move),
      instruction: wording.move_instruction(move, source),
      checks: wording.move_checks(move, source, services),
    })
  }

  if is_round {
    steps.leading.push(Step {
      number: steps.next_number(),
      kind: :upgrade,
      title: wording.upgrade_title(source),
      instruction: wording.upgrade_instruction,
    })
  }

  for restart in restarts_after(attempt) {
    steps.restarts.push(Step {
      number: steps.next_number(),
      kind: :restart(restart.replica),
      title: wording.restart_title(restart, source),
      checks: wording.restart_checks(restart, attempt.source, services),
    })
  }

  steps
}

fn Steps.next_number(self) -> Int { @leading.size + @restarts.size + 1 }

// The replica that the step is about, unless it's the upgrade.
pub fn Step.replica(self) -> Replica? {
  match @kind {
    :move(replica) | :restart(replica) => replica
    :upgrade => none
  }
}
