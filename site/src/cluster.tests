import ./support/fixtures { cluster_of, machine, replica, service }

fn sample() -> Cluster {
  cluster_of(
    [service("api", 2, 0.1, copies: 4), service("db", 6, 1, copies: 2, apart_from: ["db", "api"])],
    [machine("a", 6, 0.3, ["api #1", "api #3"]), machine("b", 16, 4, ["db #2"])],
  )
}

test "a copy may fill a machine exactly" {
  cluster = sample()
  expect cluster.machines[0].obstacles(replica("api #2"), cluster.services).is_empty()
}

test "every obstacle is listed, with how much is lacking" {
  var cluster = sample()
  cluster.machines[0].is_closed = true
  expect cluster.machines[0].obstacles(replica("db #1"), cluster.services)
    == [:closed, :apart_from(replica("api #1")), :short(:memory, 4000), :short(:processors, 900)]
}

test "a rule to stay apart binds both services, and a service's own copies" {
  cluster = sample()
  expect cluster.machines[1].obstacles(replica(each("api #2", "db #1")), cluster.services)
    == [:apart_from(replica("db #2"))]
}

test "a copy is running if it's on a machine, and otherwise unplaced" {
  expect (sample().running("api"), sample().running("db")) == (2, 1)
  expect sample().unplaced().map(it => it.label()) == ["api #2", "api #4", "db #1"]
}
