// The end of a plan that pauses replicas: once the drained machine is back, they start on it again.
import ./cluster { Machine, Replica }
import ./drain { Attempt }

// Like a move, a restart keeps the machines as they are `after` it.
pub data Restart { replica: Replica, after: List<Machine> }

// These replicas aren't new to the machine, so they return to it even if it's closed.
pub fn restarts_after(attempt: Attempt) -> List<Restart> {
  if not attempt.is_offered() { return [] }
  var machines = attempt.reached(), restarts = List<Restart>()
  for replica in attempt.paused() {
    machines[attempt.source].replicas.push(replica)
    restarts.push(Restart { replica, after: machines })
  }

  restarts
}
