// One round of an upgrade: a waiting machine is emptied, upgraded and reopened, and the replicas
// that were paused start on it again.
import ./board { Board }
import ./cluster { Cluster, Machine }
import ./drain { Attempt, attempt_drain }
import ./forecast { forecast_pauses }
import ./restarts { restarts_after }

pub type Round { pub readonly drain: Attempt, pub readonly after: Board }

// Returns none if no waiting machine can go next. The choice depends on nothing but these two
// arguments, which is why recording a round leaves the later ones as they were.
pub fn next_round(board: Board, may_pause: Bool) -> Round? {
  for source in waiting_in_order(board.cluster, may_pause) {
    attempt = attempt_drain(board, source, may_pause)
    if attempt.stuck is none { return finish(attempt) }
  }

  none
}

// Empty machines come first, then the fewest pauses, and then the largest. Ties stay in the board's
// order. Those that are forecast to get stuck come last, so that the planner has the final word.
fn waiting_in_order(cluster: Cluster, may_pause: Bool) -> List<Size> {
  pauses = forecast_pauses(cluster, may_pause)
  waiting(cluster.machines).sorted_by(at => {
    Machine { replicas, capacity, .. } = cluster.machines[at]
    (not replicas.is_empty(), pauses[at] else Int.max_value(), capacity.largest_first())
  })
}

// The positions of the machines that aren't upgraded.
pub fn waiting(machines: [Machine]) -> List<Size> {
  var positions = List<Size>()
  for at, machine in machines {
    if not machine.is_upgraded { positions.push(at) }
  }

  positions
}

fn finish(drain: Attempt) -> Round {
  var after = drain.start
  after.machines = restarts_after(drain).last()?.after else drain.reached()
  after.machines[drain.source].is_upgraded = true
  after.machines[drain.source].is_closed = false
  Round { drain, after: Board.of(after) catch _ { panic("a round broke one of the board's rules") } }
}

// Rounds are numbered on from the machines that are already upgraded.
pub fn Round.number(self) -> Int { @drain.start.machines.count(it => it.is_upgraded) + 1 }
