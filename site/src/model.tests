// Compares the planner with a slow, plain one that shares no code with it. That covers what the
// claims leave open, such as which machine a copy goes to.
import ./board { Board }
import ./cluster { Cluster, Machine, Replica }
import ./drain { Attempt, Reason, Verdict, attempt_drain }
import ./upgrade { plan_upgrade }
import ./support/sketches { Sketch, Variety, seeded_board }

fn total(cluster: Cluster, replicas: [Replica]) -> (Int, Int) {
  needs = replicas.map(replica => cluster.services[replica.service].needs)
  (needs.sum(it => it.memory.units), needs.sum(it => it.processors.units))
}

fn is_ticked(cluster: Cluster, replica: Replica) -> Bool {
  cluster.services[replica.service].stops_with_machine
}

// What would be left on the machine if it took the replica, or none if it can't.
fn left_over(cluster: Cluster, machine: Machine, replica: Replica) -> (Int, Int)? {
  for other in machine.replicas {
    if cluster.services[other.service].apart_from.has(replica.service) { return none }
    if cluster.services[replica.service].apart_from.has(other.service) { return none }
  }

  (memory, processors) = total(cluster, machine.replicas + [replica])
  left = (machine.capacity.memory.units - memory, machine.capacity.processors.units - processors)
  if machine.is_closed or left.0 < 0 or left.1 < 0 { none } else { left }
}

fn plain_drain(start: Cluster, source: Int, may_pause: Bool) -> (List<(Replica, Size?)>, Replica?) {
  var cluster = copy start, moves = List<(Replica, Size?)>()
  var queue = start.machines[source].replicas.sorted_by(it => (it.service[..], it.number))
  queue.sort_by(it => -total(start, [it]).1)
  queue.sort_by(it => -total(start, [it]).0)
  queue.sort_by(it => is_ticked(start, it))
  for replica in queue {
    all = cluster.machines.flat_map(machine => machine.replicas)
    running = all.count(it => it.service == replica.service)
    var best: ((Int, Int), Size)? = none
    for wants_upgraded in [true, false] {
      if best is not none or is_ticked(start, replica) { break }
      for at, machine in cluster.machines {
        if machine.is_upgraded != wants_upgraded { continue }
        left = left_over(cluster, machine, replica) else continue
        if at != source and (best.map(it => left < it.0) else true) { best = (left, at) }
      }
    }

    remaining = if best is none { running - 1 } else { running }
    if remaining < cluster.services[replica.service].minimum { return (moves, replica) }
    if best is none and not may_pause and not is_ticked(start, replica) { return (moves, replica) }
    if best is some((_, at)) { cluster.machines[at].replicas.push(replica) }
    cluster.machines[source].replicas.retain(it => it != replica)
    moves.push((replica, best?.1))
  }

  (moves, none)
}

// Drains each machine with both planners, and returns the attempts.
fn compare_planners(board: Board, may_pause: Bool) -> List<Attempt> {
  List.filled_by(board.cluster.machines.size, source => {
    attempt = attempt_drain(board, source, may_pause)
    expect (attempt.moves.map(move => (move.replica, move.target())), attempt.stuck?.replica)
      == plain_drain(board.cluster, source, may_pause)
    attempt
  })
}

test "the planner agrees with a plain one" (sketch: Sketch, may_pause: Bool) {
  _ = compare_planners(sketch.board(), may_pause)
}

test "the planners agree on boards of every size, which between them end in every way" {
  var sizes = Set<Int>(), endings = Set<(Verdict, Reason?)>()
  for seed in 0..1000 {
    board = seeded_board(seed, :plain)
    _ = sizes.add(board.cluster.machines.size)
    for attempt in compare_planners(board, false) + compare_planners(board, true) {
      if attempt.moves.size >= 6 { _ = endings.add((attempt.verdict(), attempt.stuck?.reason)) }
    }
  }

  // These fail if the boards become too tame to show anything.
  expect sizes.size == 13
  expect endings.has((:rehoused, none)) and endings.has((:pauses, none))
  expect endings.has((:stuck, :nowhere_to_go)) and endings.has((:stuck, :below_minimum))
}

test "the planners agree partway through an upgrade" {
  for seed in 0..300 {
    _ = compare_planners(seeded_board(seed, :marked), seed % 2 == 0)
  }
}

test "the planners agree on boards with ticked services, which between them end in every way" {
  var endings = Set<(Verdict, Reason?)>()
  for seed in 0..600 {
    for attempt in compare_planners(seeded_board(seed, :ticked), seed % 2 == 0) {
      stops = attempt.moves.count(move => is_ticked(attempt.start, move.replica))
      if stops >= 2 { _ = endings.add((attempt.verdict(), attempt.stuck?.reason)) }
    }
  }

  expect [Verdict.only_stops, :rehoused, :pauses].all(verdict => endings.has((verdict, none)))
  expect endings.has((:stuck, :at_minimum)) and endings.has((:stuck, :below_minimum))
}

test "with an empty machine of the same size, every copy has somewhere to go" (sketch: Sketch) {
  cluster = sketch.board().cluster
  for source, machine in cluster.machines {
    spare = Machine { name: "spare", capacity: machine.capacity }
    board = Board.of(Cluster { ..cluster, machines: cluster.machines + [spare] })
    expect attempt_drain(board, source, false).stuck?.reason != :nowhere_to_go
  }
}

// Returns each round's machine with the cluster that the round leaves, and then each machine that's
// left over with its stuck replica. It tries every waiting machine in every round.
fn plain_upgrade(
  start: Cluster,
  may_pause: Bool,
) -> (List<(Size, Cluster)>, List<(Size, Replica?)>) {
  var cluster = copy start, rounds = List<(Size, Cluster)>()
  loop {
    var able = List<(Bool, Int, Int, Int, Size)>(), left_out = List<(Size, Replica?)>()
    for at, machine in cluster.machines {
      if machine.is_upgraded { continue }
      (moves, stuck) = plain_drain(cluster, at, may_pause)
      counted = moves.filter(it => not is_ticked(cluster, it.0))
      pauses = counted.count(it => it.1 is none)
      (memory, processors) = (machine.capacity.memory.units, machine.capacity.processors.units)
      if stuck is none {
        able.push((not counted.is_empty(), pauses, -memory, -processors, at))
      } else {
        left_out.push((at, stuck))
      }
    }

    (_, _, _, _, source) = able.min() else return (rounds, left_out)
    (steps, _) = plain_drain(cluster, source, may_pause)
    cluster.machines[source] = Machine {
      ..cluster.machines[source],
      replicas: [],
      is_closed: false,
      is_upgraded: true,
    }

    for (replica, to) in steps { cluster.machines[to else source].replicas.push(replica) }
    rounds.push((source, cluster))
  }
}

// Returns whether the plan has many rounds, whether one pauses a replica, and whether it's whole.
fn compare_upgrades(board: Board, may_pause: Bool) -> (Bool, Bool, Bool) {
  plan = plan_upgrade(board, may_pause)
  (rounds, left_out) = plain_upgrade(board.cluster, may_pause)
  expect plan.rounds.map(it => (it.drain.source, it.after.cluster)) == rounds
  expect plan.stuck.map(it => (it.source, it.stuck?.replica)) == left_out
  (rounds.size >= 6, plan.rounds.any(it => it.drain.verdict() == :pauses), left_out.is_empty())
}

test "an upgrade's rounds agree with a plain planner's" (sketch: Sketch, may_pause: Bool) {
  _ = compare_upgrades(sketch.board(), may_pause)
}

test "the rounds agree on upgrades that are long and short, that pause, and that get stuck" {
  set_time_limit(120s)
  variety = each(Variety.marked, Variety.ticked)
  var kinds = Set<(Bool, Bool, Bool)>()
  for seed in 0..400 {
    _ = kinds.add(compare_upgrades(seeded_board(seed, variety), seed % 2 == 0))
  }

  expect kinds.size == 8
}
