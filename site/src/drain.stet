// The planner, which tries to empty one machine. It takes the largest replica first, sends each to
// the tightest fit, on an upgraded machine if it can, and never goes back on a choice. So it can
// miss a plan that exists. The replicas of ticked services aren't sent anywhere, and stop last.
//
// forecast.stet makes the same choices from running totals, for speed. A change to which replica
// goes next, where it goes, or when it's paused or gets stuck has to be made there too.
import ./board { Board }
import ./cluster { Cluster, Machine, Replica, Services }
import ./moves { Move, MoveKind, make_move }
import ./safety

// `at_minimum` is for a ticked replica that its service can't spare.
pub type Reason = nowhere_to_go | at_minimum | below_minimum
pub data Stuck { replica: Replica, reason: Reason }

// If nothing got `stuck`, the moves are a plan. Otherwise they only say how far the attempt got.
// It keeps the cluster that it was made for, so that its claims hold wherever it goes.
pub type Attempt {
  pub readonly start: Cluster,
  pub readonly source: Size,
  pub readonly moves: List<Move>,
  pub readonly stuck: Stuck?,
}
  claim safety.is_valid(@start.machines, @start.services) and @source < @start.machines.size

  // Each move follows on from the last, and keeps every rule.
  claim safety.are_safe_moves(@start.machines, @source, @moves, @start.services)
  claim every move in @moves { safety.is_valid(move.after, @start.services) }

  // No service ever falls below its minimum, and one that began below it gets no worse.
  claim every move in @moves {
    safety.keeps_minimums(@start.machines, move.after, @start.services)
  }

  claim safety.loses_only_stopped(@start.machines, safety.end(@start.machines, @moves), @moves)

  // No ticked replica is ever sent to another machine or paused, and no other is called a stop.
  claim every move in @moves {
    (move.kind is :stop) == safety.is_ticked(move.replica, @start.services)
  }

  // Only the source's own replicas are moved or stopped, and no machine is resized.
  claim every move in @moves { @start.machines[@source].replicas.has(move.replica) }
  claim safety.are_same_machines(@start.machines, safety.end(@start.machines, @moves))

  // A replica leaves the source only by a move of its own.
  claim safety.leave_by_moves(@start.machines, safety.end(@start.machines, @moves), @source, @moves)

  // A plan empties the machine, and an attempt gives up only for the reason that it gives.
  claim safety.ends_as(@stuck, safety.end(@start.machines, @moves), @source, @start.services)

// With `may_pause`, a replica that has nowhere to go is stopped, if its service can spare it.
pub fn attempt_drain(board: Board, source: Size, may_pause: Bool) -> Attempt {
  require source < board.cluster.machines.size
  spec start = board.cluster.machines
  spec services = board.cluster.services
  claim identical(result.start, board.cluster) and result.source == source

  // Nothing is left stopped unless that was allowed, by the switch or by its service's tick.
  claim may_pause or every move in result.moves {
    move.kind is :transfer(_) or safety.is_ticked(move.replica, services)
  }

  // If it was allowed, the attempt doesn't give up on a replica that its service can spare.
  claim if may_pause and result.stuck is some(stuck) {
    not safety.can_spare(safety.end(start, result.moves), stuck.replica.service, services)
  }

  // It always gives an answer, unless a sum of sizes or of counts overflows.
  claim terminates
  claim never panics except [prelude.Slice.sum]

  var now = board.cluster, moves = List<Move>()
  while next_to_leave(now.machines[source].replicas, now.services) is some(replica) {
    decreases now.machines[source].replicas.size
    invariant identical(now.services, services)
    invariant identical(now.machines, safety.reached(start, moves, moves.size))
    invariant safety.are_same_machines(start, now.machines)
    invariant every it in now.machines[source].replicas { start[source].replicas.has(it) }
    invariant safety.leave_by_moves(start, now.machines, source, moves)
    invariant safety.is_valid(now.machines, services)
    invariant safety.loses_only_stopped(start, now.machines, moves)
    invariant safety.keeps_minimums(start, now.machines, services)
    invariant safety.are_safe_moves(start, source, moves, services)

    kind = choose_move(now, source, replica, may_pause) catch reason {
      return Attempt { start: board.cluster, source, moves, stuck: Stuck { replica, reason } }
    }

    move = make_move(now, source, replica, kind)
    prove safety.is_safe_move(now.machines, source, move, services)
    now.machines = move.after
    moves.push(move)
  }

  Attempt { start: board.cluster, source, moves, stuck: none }
}

fn next_to_leave(replicas: [Replica], services: Services) -> Replica? {
  proved require safety.are_known(replicas, services)
  claim (result is none) == replicas.is_empty()
  claim if result is some(found) { safety.is_next(found, replicas, services) }

  unticked = replicas.filter(it => not it.stops_with_machine(services))
  if unticked.is_empty() { largest(replicas, services) } else { largest(unticked, services) }
}

// Memory decides, and then processors. Ties go by name, so the order on a card changes no plan.
pub fn largest(replicas: [Replica], services: Services) -> Replica? {
  proved require safety.are_known(replicas, services)
  claim (result is none) == replicas.is_empty()
  claim if result is some(found) { safety.is_largest(found, replicas, services) }

  replicas.min_by(
    it => (
      -it.needs(:memory, services),
      -it.needs(:processors, services),
      it.service[..],
      it.number,
    )
  )
}

fn choose_move(now: Cluster, source: Size, replica: Replica, may_pause: Bool) -> MoveKind
    fails Reason {
  proved require safety.are_safe(now.machines, now.services) and now.services.has(replica.service)

  spare = now.running(replica.service) - now.services[replica.service].minimum

  // Even with a replacement, stopping the original would leave the service below its minimum.
  if spare < 0 { fail Reason.below_minimum }
  if replica.stops_with_machine(now.services) {
    if spare == 0 { fail Reason.at_minimum }
    return :stop
  }

  if tightest_fit(now, source, replica) is some(target) { return :transfer(target) }
  if may_pause and spare > 0 { return :pause }
  fail Reason.nowhere_to_go
}

// Of the other machines that can take the replica, this finds the one with the least free memory,
// and then the fewest free processors. That keeps the large gaps for later. Upgraded machines come
// before all the others, since a replica that goes to one won't have to move again.
fn tightest_fit(now: Cluster, source: Size, replica: Replica) -> Size? {
  proved require safety.are_safe(now.machines, now.services) and now.services.has(replica.service)
  claim match result {
    some(target) => safety.is_tightest_fit(now.machines, source, target, replica, now.services)
    none => safety.has_nowhere_to_go(now.machines, source, replica, now.services)
  }

  others = now.hosts_for(replica).filter(at => at != source)
  prove every at in others { at < now.machines.size }
  others.min_by(at => (not now.machines[at].is_upgraded, now.machines[at].room(now.services)))
}

// The machine that's being drained, as it was at the start.
pub fn Attempt.machine(self) -> read Machine { @start.machines[@source] }

// The machines as the attempt left them.
pub fn Attempt.reached(self) -> List<Machine> {
  claim result == safety.end(@start.machines, @moves)

  @moves.last()?.after else @start.machines
}

// The replicas that get no replacement, whether they're paused or ticked, in the order that they
// stop.
pub fn Attempt.stopped(self) -> List<Replica> {
  claim result.size == @moves.count(move => move.kind is not :transfer(_))

  // These are just the replicas that were running, and no longer are.
  claim every replica: Replica {
    result.has(replica)
      == (safety.times_placed(safety.end(@start.machines, @moves), replica)
        < safety.times_placed(@start.machines, replica))
  }

  stopped = @moves.filter(move => move.kind is not :transfer(_)).map(move => move.replica)

  prove every move in @moves {
    if move.kind is not :transfer(_) { stopped.has(move.replica) }
  }

  stopped
}

pub fn Attempt.paused(self) -> List<Replica> {
  spec end = safety.end(@start.machines, @moves)
  claim result.size == @moves.count(
    move => move.kind is not :transfer(_) and not safety.is_ticked(move.replica, @start.services)
  )
  claim every replica: Replica {
    result.has(replica) == safety.is_paused(replica, @start.machines, end, @start.services)
  }

  paused = @moves.filter(move => move.kind is :pause).map(move => move.replica)

  prove every move in @moves {
    if move.kind is :pause { paused.has(move.replica) }
  }

  prove every replica in paused {
    safety.is_paused(replica, @start.machines, end, @start.services)
  }

  paused
}

// How many replicas go to another machine.
pub fn Attempt.moved_count(self) -> Int { @moves.count(move => move.kind is :transfer(_)) }

pub type Verdict = empty | only_stops | rehoused | pauses | stuck

pub fn Attempt.verdict(self) -> Verdict {
  spec end = safety.end(@start.machines, @moves)
  claim result == safety.true_verdict(@start.machines, end, @source, @start.services)

  if @stuck is not none { return :stuck }
  if @moves.is_empty() { return :empty }
  paused = @paused()
  if not paused.is_empty() { return :pauses }
  if @moved_count() == 0 { :only_stops } else { :rehoused }
}

// Whether there's a plan to apply, or to copy as a runbook.
pub fn Attempt.is_offered(self) -> Bool {
  spec end = safety.end(@start.machines, @moves)
  claim result == (safety.is_bare(end, @source) and not safety.is_bare(@start.machines, @source))

  @verdict() is :only_stops | :rehoused | :pauses
}
