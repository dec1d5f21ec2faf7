import ./cluster { Service }
import ./support/fixtures { cluster_of, machine, service }

// Drains the first machine, and returns a line for each move and for the copy that got stuck.
fn drain_first(
  services: List<(Text, Service)>,
  machines: List<Machine>,
  may_pause: Bool = false,
) -> List<Text> {
  attempt = attempt_drain(Board.of(cluster_of(services, machines)), 0, may_pause)
  var lines = attempt.moves.map(
    move => "{move.replica.label()} > {move.target().map(at => machines[at].name) else (if attempt.paused().has(move.replica) { "paused" } else { "stopped" })}"
  )
  if attempt.stuck is some(stuck) { lines.push("{stuck.replica.label()} {stuck.reason.name}") }
  lines
}

test "an empty machine needs no moves, and a lone one has nowhere to send a copy" {
  expect drain_first([], [machine("a", 1, 1)]).is_empty()
  expect drain_first([service("api", 1, 1)], [machine("a", 8, 8, ["api #1"])])
    == ["api #1 nowhere_to_go"]
}

test "copies go by memory, then by processors, and then by name" {
  services = [service("small", 1, 4, copies: 2), service("big", 4, 1), service("busy", 4, 2)]
  source = machine("a", 16, 16, ["small #2", "big #1", "small #1", "busy #1"])
  expect drain_first(services, [source, machine("b", 16, 16)])
    == ["busy #1 > b", "big #1 > b", "small #1 > b", "small #2 > b"]
}

test "each copy goes to the tightest fit, counting the earlier moves" {
  source = machine("a", 12, 3, ["api #1", "api #2", "api #3"])
  expect drain_first(
    [service("api", 4, 1, copies: 3)],
    [source, machine("b", 32, 1), machine("c", 5, 8), machine("d", 5, 2)],
  ) == ["api #1 > d", "api #2 > c", "api #3 > b"]
}

test "copies fill the upgraded machines, tightest first, before any goes to a waiting one" {
  machines = [
    machine("a", 16, 4, ["api #1", "api #2", "api #3", "api #4"]),
    machine("b", 5, 8),
    machine("c", 4, 8),
    Machine { ..machine("d", 7, 8), is_upgraded: true },
    Machine { ..machine("e", 6, 8), is_upgraded: true },
    Machine { ..machine("f", 4, 8), is_upgraded: true, is_closed: true },
  ]
  expect drain_first([service("api", 4, 1, copies: 4)], machines)
    == ["api #1 > e", "api #2 > d", "api #3 > c", "api #4 > b"]
}

test "a copy avoids a closed machine, a rival, and a machine that's short of processors" {
  services = [service("api", 1, 2), service("db", 1, 1, apart_from: ["api"])]
  machines = [
    machine("a", 4, 4, ["api #1"]),
    Machine { ..machine("b", 4, 4), is_closed: true },
    machine("c", 4, 4, ["db #1"]),
    machine("d", 4, 1.999),
    machine("e", 64, 64),
  ]
  expect drain_first(services, machines) == ["api #1 > e"]
}

test "a service at its minimum can move, since the replacement starts first" {
  expect drain_first(
    [service("api", 1, 1, minimum: 1)],
    [machine("a", 1, 1, ["api #1"]), machine("b", 1, 1)],
  ) == ["api #1 > b"]
}

test "a service that's below its minimum blocks only the machines that it's on" {
  services = [service("api", 1, 1, copies: 2, minimum: 2), service("web", 1, 1)]
  (a, b) = (machine("a", 8, 8, ["api #1"]), machine("b", 8, 8, ["web #1"]))
  expect drain_first(services, [a, b], may_pause: each(false, true)) == ["api #1 below_minimum"]
  expect drain_first(services, [b, a]) == ["web #1 > a"]
}

test "copies are paused only if that's allowed, as a last resort, and down to the minimum" {
  services = [service("api", 2, 1, copies: 3, minimum: 2)]
  machines = [machine("a", 8, 8, ["api #1", "api #2", "api #3"]), machine("b", 2, 8)]
  expect drain_first(services, machines) == ["api #1 > b", "api #2 nowhere_to_go"]
  expect drain_first(services, machines, may_pause: true)
    == ["api #1 > b", "api #2 > paused", "api #3 nowhere_to_go"]
}

test "ticked copies stop though there's room for them, after all the others and largest first" {
  services = [
    service("cache", 2, 1, copies: 2, is_ticked: true),
    service("logs", 8, 1, is_ticked: true),
    service("job", 1, 9),
    service("web", 1, 1),
  ]
  source = machine("a", 16, 16, ["cache #2", "logs #1", "web #1", "cache #1", "job #1"])
  expect drain_first(services, [source, machine("b", 16, 8)], may_pause: true) == [
    "job #1 > paused", "web #1 > b", "logs #1 > stopped", "cache #1 > stopped",
    "cache #2 > stopped",
  ]
}

test "a ticked copy that its service can't spare is neither stopped nor moved" {
  machines = [machine("a", 8, 8, ["logs #1", "logs #2"]), machine("b", 8, 8)]
  (minimum, lines) = each(
    (1, "logs #1 > stopped, logs #2 at_minimum"),
    (2, "logs #1 at_minimum"),
    (3, "logs #1 below_minimum"),
  )
  services = [service("logs", 1, 1, copies: 3, minimum: minimum, is_ticked: true)]
  expect drain_first(services, machines, may_pause: each(false, true)).join(", ") == lines
}

test "the method can miss a plan, which is why the page never says that there's none" {
  services = [
    service("big", 4, 1),
    service("mid", 3, 1, copies: 2),
    service("low", 2, 1, copies: 2),
  ]
  source = machine("a", 14, 8, ["big #1", "mid #1", "mid #2", "low #1", "low #2"])
  expect drain_first(services, [source, machine("b", 5, 8), machine("c", 9, 8)]).last()
    == "low #2 nowhere_to_go"

  by_hand = [
    machine("b", 5, 8, ["mid #1", "low #1"]),
    machine("c", 9, 8, ["big #1", "mid #2", "low #2"]),
  ]
  expect Board.of(cluster_of(services, by_hand)).cluster.unplaced().is_empty()
}
