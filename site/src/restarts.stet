// The end of a plan that stops replicas: once the drained machine is back, they start on it again.
import ./cluster { Machine, Replica, Services }
import ./drain { Attempt }
import ./safety

// Like a move, a restart keeps the machines as they are `after` it.
pub data Restart { replica: Replica, after: List<Machine> }

// These replicas aren't new to the machine, so they return to it even if it's closed.
pub fn restarts_after(attempt: Attempt) -> List<Restart> {
  spec start = attempt.start.machines
  spec services = attempt.start.services
  spec drained = safety.end(start, attempt.moves)
  spec stops = attempt.moves.filter(move => move.kind is not :transfer(_))
  claim if attempt.is_offered() {
    result.map(it => it.replica) == stops.map(it => it.replica)
  } else {
    result.is_empty()
  }

  // Each restart follows on from the last, and keeps every rule.
  claim every at, restart in result {
    safety.only_starts(safety.restarted(drained, result, at), attempt.source, restart)
  }

  claim every restart in result { safety.are_safe(restart.after, services) }
  claim every restart in result { safety.keeps_minimums(start, restart.after, services) }

  // In the end, exactly the replicas that ran before the plan are running.
  claim if attempt.is_offered() {
    safety.run_the_same_replicas(start, safety.restarted(drained, result, result.size))
  }

  if not attempt.is_offered() { return [] }
  stopped = attempt.stopped()
  spec home = start[attempt.source]
  proof stopped_were_on_the_source(attempt, stopped)

  var machines = attempt.reached(), restarts = List<Restart>()
  for at, replica in stopped {
    invariant identical(machines, safety.restarted(drained, restarts, restarts.size))
    invariant machines.size == start.size
    invariant machines[attempt.source].capacity == home.capacity
    invariant machines[attempt.source].replicas == stopped[..at]
    invariant safety.are_safe(machines, services)
    invariant safety.keeps_minimums(start, machines, services)
    invariant every one: Replica {
      safety.times_placed(machines, one)
        == safety.times_placed(drained, one) + stopped[..at].count(it => it == one)
    }

    invariant every i, restart in restarts {
      safety.only_starts(safety.restarted(drained, restarts, i), attempt.source, restart)
    }

    proof a_part_fits(home, stopped[..at + 1], home.replicas, services)
    restart = make_restart(machines, attempt.source, replica)
    prove safety.are_safe(restart.after, services)
    machines = restart.after
    restarts.push(restart)
  }

  restarts
}

fn make_restart(before: List<Machine>, source: Size, replica: Replica) -> Restart {
  proved require source < before.size
  claim result.replica == replica and safety.only_starts(before, source, result)
  claim safety.stops_nothing(before, result.after)
  claim every other: Replica {
    safety.times_placed(result.after, other)
      == safety.times_placed(before, other) + Int(other == replica)
  }

  var after = before
  after[source].replicas.push(replica)
  Restart { replica, after }
}

proof fn stopped_were_on_the_source(attempt: Attempt, stopped: [Replica]) {
  spec start = attempt.start.machines

  require stopped == attempt.stopped()

  claim every one: Replica {
    stopped.count(it => it == one)
      == safety.times_placed(start, one)
        - safety.times_placed(safety.end(start, attempt.moves), one)
  }

  claim every one: Replica {
    stopped.count(it => it == one) <= start[attempt.source].replicas.count(it => it == one)
  }

  prove every one: Replica {
    stopped.count(it => it == one)
      == attempt.moves.count(move => move.kind is not :transfer(_) and move.replica == one)
  }

  prove every one in stopped { start[attempt.source].replicas.has(one) }
  prove every one: Replica { stopped.count(it => it == one) <= 1 }
}

// A machine that may hold some replicas may hold any part of them, in any order.
proof fn a_part_fits(machine: Machine, part: [Replica], whole: [Replica], services: Services) {
  require safety.may_hold(machine, whole, services)
  require every one: Replica { part.count(it => it == one) <= whole.count(it => it == one) }
  claim safety.may_hold(machine, part, services)

  a_part_needs_less(part, whole, services)
}

proof fn a_part_needs_less(part: [Replica], whole: [Replica], services: Services) {
  require every one: Replica { part.count(it => it == one) <= whole.count(it => it == one) }
  claim part.sum(it => safety.memory_of(it, services))
    <= whole.sum(it => safety.memory_of(it, services))
  claim part.sum(it => safety.processors_of(it, services))
    <= whole.sum(it => safety.processors_of(it, services))
  claim if safety.may_be_together(whole, services) { safety.may_be_together(part, services) }

  if part.last() is some(last) and whole.find(last) is some(at) {
    a_part_needs_less(part[..part.size - 1], whole.without(at), services)
  }
}
