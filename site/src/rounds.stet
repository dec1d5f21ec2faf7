// One round of an upgrade: a waiting machine is emptied, upgraded and reopened, and the replicas
// that were stopped start on it again.
import ./board { Board }
import ./cluster { Cluster, Machine, Replica, Services }
import ./drain { Attempt, attempt_drain }
import ./forecast { forecast_pauses }
import ./restarts { restarts_after }
import ./safety

pub type Round { pub readonly drain: Attempt, pub readonly after: Board }
  // The machine was waiting, and its moves leave it empty.
  claim not @drain.start.machines[@drain.source].is_upgraded
  claim safety.is_bare(safety.end(@drain.start.machines, @drain.moves), @drain.source)

  // The round leaves what its moves and restarts do, with that machine upgraded and open.
  claim identical(@after.cluster.services, @drain.start.services)
  claim safety.only_upgrades(@drain.start.machines, @after.cluster.machines, @drain.source)
  claim safety.are_placed_alike(last_step(@drain), @after.cluster.machines)

  // Exactly the replicas that ran before it are running.
  claim safety.run_the_same_replicas(@drain.start.machines, @after.cluster.machines)

spec fn last_step(drain: Attempt) -> [Machine] {
  restarts = restarts_after(drain)
  safety.restarted(safety.end(drain.start.machines, drain.moves), restarts, restarts.size)
}

// Returns none if no waiting machine can go next. The choice depends on nothing but these two
// arguments, which is why recording a round leaves the later ones as they were.
pub fn next_round(board: Board, may_pause: Bool) -> Round? {
  claim match result {
    some(round) => round.drain.source < board.cluster.machines.size
      and identical(round.drain, attempt_drain(board, round.drain.source, may_pause))
    none => every at, machine in board.cluster.machines {
      machine.is_upgraded or attempt_drain(board, at, may_pause).stuck is not none
    }
  }

  for source in waiting_in_order(board.cluster, may_pause) {
    attempt = attempt_drain(board, source, may_pause)
    if attempt.stuck is none { return finish(attempt) }
  }

  none
}

// Machines with nothing to move come first, as they pause nothing either. Then it's the fewest
// pauses, and then the largest. Ties stay in the board's order. Those that are forecast to get
// stuck come last, so that the planner has the final word.
fn waiting_in_order(cluster: Cluster, may_pause: Bool) -> List<Size> {
  claim every at in result {
    at < cluster.machines.size and not cluster.machines[at].is_upgraded
  }

  claim every at, machine in cluster.machines { machine.is_upgraded or result.has(at) }

  pauses = forecast_pauses(cluster, may_pause)
  waiting(cluster.machines).sorted_by(at => {
    Machine { replicas, capacity, .. } = cluster.machines[at]
    has_unticked = replicas.any(it => not it.stops_with_machine(cluster.services))
    (pauses[at] else Int.max_value(), has_unticked, capacity.largest_first())
  })
}

// The positions of the machines that aren't upgraded.
pub fn waiting(machines: [Machine]) -> List<Size> {
  claim every at in result { at < machines.size }
  claim every at, machine in machines {
    result.count(it => it == at) == Int(not machine.is_upgraded)
  }

  claim every i in 1..result.size { result[i - 1] < result[i] }

  var positions = List<Size>()
  for at, machine in machines {
    if not machine.is_upgraded { positions.push(at) }
  }

  positions
}

fn finish(drain: Attempt) -> Round {
  proved require drain.stuck is none and not drain.start.machines[drain.source].is_upgraded
  claim identical(result.drain, drain)

  var after = drain.start
  after.machines = restarts_after(drain).last()?.after else drain.reached()
  after.machines[drain.source].is_upgraded = true
  after.machines[drain.source].is_closed = false
  prove safety.only_upgrades(drain.start.machines, after.machines, drain.source)
  proof stays_valid(drain.start.machines, after.machines, drain.source, after.services)
  Round { drain, after: Board.of_valid(after) }
}

proof fn stays_valid(before: [Machine], after: [Machine], source: Int, services: Services) {
  require safety.is_valid(before, services) and safety.only_upgrades(before, after, source)
  require safety.run_the_same_replicas(before, after) and safety.are_safe(after, services)
  claim safety.is_valid(after, services)

  prove every machine in after {
    every replica in machine.replicas { safety.times_placed(after, replica) > 0 }
  }
}

// Rounds are numbered on from the machines that are already upgraded.
pub fn Round.number(self) -> Int { @drain.start.machines.count(it => it.is_upgraded) + 1 }
