import ./cluster { Machine }
import ./example { example_board }
import ./support/fixtures { cluster_of, db_pair, machine, placement, roomy_trio, service }
import ./support/sketches { Sketch }

fn order(cluster: Cluster, may_pause: Bool = false) -> List<Text> {
  plan_upgrade(Board.of(cluster), may_pause).rounds.map(it => it.drain.machine().name)
}

test "all of the example's machines drain, if cedar goes first" {
  may_pause = each(false, true)
  plan = plan_upgrade(example_board(), may_pause)
  expect order(plan.start, may_pause) == ["cedar", "alder", "birch", "elm", "hazel", "maple"]
  expect plan.rounds.map(it => (it.number(), it.drain.moves.size))
    == [(1, 3), (2, 4), (3, 3), (4, 5), (5, 4), (6, 4)]
  expect plan.stuck.is_empty()
}

test "empty machines go first, and then by memory, by processors and by the board's order" {
  machines = [
    machine("a", 8, 4, ["web #1"]),
    machine("b", 8, 4, ["web #2"]),
    machine("c", 8, 5, ["web #3"]),
    machine("d", 9, 1, ["web #4"]),
    machine("e", 2, 4),
    machine("f", 4, 4),
  ]
  expect order(cluster_of([service("web", 1, 1, copies: 4)], machines))
    == ["f", "e", "d", "c", "a", "b"]
}

test "fewer pauses count for more than size" {
  machines = [
    machine("a", 3, 3, ["job #1", "job #2", "job #3"]),
    machine("b", 1, 1, ["job #4"]),
    machine("c", 2, 2, ["job #5", "job #6"]),
  ]
  expect order(cluster_of([service("job", 1, 1, copies: 6)], machines), may_pause: true)
    == ["b", "c", "a"]
}

test "stops aren't pauses, and a machine with nothing to move ranks with the empty ones" {
  services = [service("logs", 1, 1, copies: 5, is_ticked: true), service("web", 1, 1, copies: 2)]
  machines = [
    machine("a", 8, 8, ["web #1"]),
    machine("b", 9, 8, ["web #2", "logs #1", "logs #2"]),
    machine("c", 2, 8, ["logs #3"]),
    machine("d", 3, 8),
    machine("e", 4, 8, ["logs #4", "logs #5"]),
  ]
  expect order(cluster_of(services, machines), may_pause: each(false, true))
    == ["e", "d", "c", "b", "a"]
}

test "a round reopens its machine and restarts its paused copies there" {
  var pair = db_pair()
  pair.machines[0].is_closed = true
  after = plan_upgrade(Board.of(pair), true).rounds[0].after.cluster.machines
  expect placement(after) == ["oak: db #1", "pine: db #2, web #1"]
  expect after.map(it => (it.is_upgraded, it.is_closed)) == [(true, false), (false, false)]
}

test "an upgraded machine gets no round, and isn't reopened" {
  var trio = roomy_trio()
  trio.machines[2] = Machine { ..trio.machines[2], is_upgraded: true, is_closed: true }
  rounds = plan_upgrade(Board.of(trio), false).rounds
  expect rounds.map(it => (it.number(), it.drain.machine().name)) == [(2, "pine"), (3, "oak")]
  expect rounds[1].after.cluster.machines[2].is_closed
}

test "the plan that's made after a round is the rest of the plan" (
  sketch: Sketch,
  may_pause: Bool,
) {
  plan = plan_upgrade(sketch.board(), may_pause)
  for at, round in plan.rounds {
    later = plan_upgrade(round.after, may_pause)
    expect later.rounds == plan.rounds[at + 1..] and later.stuck == plan.stuck
  }
}
