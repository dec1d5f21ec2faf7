// Follows the runbooks of generated boards as an engineer would, going by their text alone.
import ./board { Board }
import ./cluster { Cluster, Replica }
import ./drain { attempt_drain }
import ./resources { figure }
import ./runbook { drain_runbook, upgrade_runbook }
import ./upgrade { plan_upgrade }
import ./support/fixtures { replica }
import ./support/sketches { Variety, seeded_board }

fn running_copies(cluster: Cluster) -> List<Text> {
  cluster.machines.flat_map(machine => machine.replicas.map(it => it.label())).sorted()
}

// Starts a copy, and returns what the runbook should say of that machine.
fn start(edit cluster: Cluster, started: Replica, name: Str) -> Text {
  at = cluster.position_of(name) else panic("there's no such machine")
  cluster.machines[at].replicas.push(started)
  machine = cluster.machines[at]

  // A board can't have a copy in two places, as a move does, so this machine is checked alone.
  expect Board.of(Cluster { ..cluster, machines: [machine] }) succeeds

  needs = machine.replicas.map(it => cluster.services[it.service].needs)
  memory = [needs.sum(it => it.memory.units), machine.capacity.memory.units]
  processors = [needs.sum(it => it.processors.units), machine.capacity.processors.units]
  "{name} reaches {memory.map(figure).join(" / ")} GiB and {processors.map(figure).join(" / ")} CPU"
}

// Stops a copy, and returns what the runbook should say of its service.
fn stop(edit cluster: Cluster, stopped: Replica, name: Str) -> Text {
  at = cluster.position_of(name) else panic("there's no such machine")
  expect cluster.machines[at].replicas.has(stopped)
  cluster.machines[at].replicas.retain(it => it != stopped)

  (running, minimum) = (cluster.running(stopped.service), cluster.services[stopped.service].minimum)
  expect running >= minimum
  if running == 0 { return "{stopped.service} is down until {name} is back" }
  "{stopped.service} keeps {running} running, minimum {minimum}"
}

// Returns the title of each step, without its number, and the lines below that title.
fn steps_in(part: Str, first_number: Int) -> List<(Text, List<Text>)> {
  var steps = List<(Text, List<Text>)>()
  for line in part.lines() {
    if line.strip_prefix("   - ") is some(detail) {
      steps[steps.size - 1].1.push(detail)
    } else {
      title = line.strip_prefix("{first_number + steps.size}. ") else panic("a step is misnumbered")
      steps.push((title, []))
    }
  }

  steps
}

// Returns how many copies the runbook paused or stopped.
fn follow(runbook: Str, before: Cluster, source: Str) -> Int {
  body = runbook.strip_prefix("# Draining {source}\n\n") else panic("the runbook has no title")
  (draining, afterward) = body.cut_text("\n\n## Once {source} is back\n\n")
  moves = steps_in(draining, 1)
  var cluster = copy before
  follow_steps(edit cluster, source, moves, afterward, moves.size + 1)
}

// Makes the moves, and then the restarts in the text that comes `afterward`. Returns how many
// copies were paused or stopped.
fn follow_steps(
  edit cluster: Cluster,
  source: Str,
  moves: [(Text, List<Text>)],
  afterward: Str?,
  first_restart: Int,
) -> Int {
  before = copy cluster
  var paused = List<Replica>(), ticked = List<Replica>()
  for (title, details) in moves {
    if title.strip_prefix("Stop ") is some(label) {
      expect cluster.services[replica(label).service].stops_with_machine
      count = stop(edit cluster, replica(label), source)
      expect details == ["It stops with {source}, and isn't moved.", count]
      ticked.push(replica(label))
    } else if title.cut_text(" → ") is (label, some(target)) {
      expect ticked.is_empty() and not cluster.services[replica(label).service].stops_with_machine
      expect not cluster.machines.any(it => it.name == target and it.is_closed)
      load = start(edit cluster, replica(label), target)
      count = stop(edit cluster, replica(label), source)
      expect details == ["Start on {target}. Once it's up, stop on {source}.", load, count]
    } else {
      stopped = replica(title.strip_prefix("Pause ") else panic("a move is of no known kind"))
      expect ticked.is_empty() and not cluster.services[stopped.service].stops_with_machine
      count = stop(edit cluster, stopped, source)
      expect details == ["No machine can take it at this point, so stop it on {source}.", count]
      paused.push(stopped)
    }
  }

  // This is when the machine is upgraded.
  expect cluster.machines.any(it => it.name == source and it.replicas.is_empty())
  down = paused + ticked
  expect (afterward is none) == down.is_empty()

  restarts = steps_in(afterward else "", first_restart)
  expect restarts.map(it => it.0) == down.map(it => "Start {it.label()} on {source}")
  for at, started in down {
    load = start(edit cluster, started, source)
    count = "{started.service} is back to {cluster.running(started.service)} running"
    expect restarts[at].1 == [load, count]
  }

  expect running_copies(cluster) == running_copies(before)
  down.size
}

test "every step of a runbook is safe and true, and the same copies run at its end" {
  set_time_limit(120s)
  variety = each(Variety.plain, Variety.ticked)
  var kinds = Set<(Int, Bool)>()
  for seed in 0..300 {
    board = seeded_board(seed, variety)
    for source, machine in board.cluster.machines {
      plan = attempt_drain(board, source, true)
      if not plan.is_offered() { continue }
      runbook = drain_runbook(plan)
      _ = kinds.add((follow(runbook, board.cluster, machine.name), machine.is_closed))
    }
  }

  // Open and closed machines alike have had plans with no pause, one and many.
  for pauses in [0, 1, 6] {
    expect kinds.has((pauses, false)) and kinds.has((pauses, true))
  }
}

// Follows one round, whose text begins after "## Round ". Returns how many copies it paused or
// stopped.
fn follow_round(edit cluster: Cluster, text: Str) -> Int {
  (title, some(body)) = text.cut_text("\n\n") else panic("a round has no steps")
  number = cluster.machines.count(it => it.is_upgraded) + 1
  source = title.strip_prefix("{number}: ") else panic("a round is misnumbered")
  (draining, afterward) = body.cut_text("\n\n### Once {source} is back\n\n")
  var moves = steps_in(draining, 1)
  expect moves.pop() == ("Upgrade {source}", ["Close it, upgrade it and reopen it."])
  pauses = follow_steps(edit cluster, source, moves, afterward, moves.size + 2)

  edit machine = cluster.machines[cluster.position_of(source) else panic("there's no such machine")]
  expect not machine.is_upgraded
  machine.is_upgraded = true
  machine.is_closed = false
  pauses
}

test "following an upgrade's runbook is safe, and deals with every waiting machine once" {
  set_time_limit(120s)
  variety = each(Variety.marked, Variety.ticked)
  var kinds = Set<(Int, Bool)>()
  for seed in 0..300 {
    board = seeded_board(seed, variety)
    plan = plan_upgrade(board, seed % 3 > 0)
    if plan.rounds.is_empty() { continue }
    runbook = upgrade_runbook(plan)
    (found, not_found) = runbook.cut_text("\n\n## No plan found\n\n")
    var cluster = board.cluster
    for at, text in found.split_text("\n\n## Round ").list()[1..] {
      _ = kinds.add((follow_round(edit cluster, text), not_found is none))

      // Recording the round would give the board that its steps do.
      expect cluster == plan.rounds[at].after.cluster
    }

    listed =
      (not_found else "").lines().filter_map(it => copy (try it.strip_prefix("- ")).cut(':').0)
    expect listed == cluster.machines.filter(it => not it.is_upgraded).map(it => it.name)
  }

  // Whole plans and partial ones have had rounds with no pause, one and several.
  for pauses in [0, 1, 3] {
    expect kinds.has((pauses, false)) and kinds.has((pauses, true))
  }
}
