import ./support/fixtures { cluster_of, machine, placement, replica, service }

fn sample() -> Cluster {
  cluster_of(
    [service("api", 2, 1, copies: 2)],
    [machine("a", 4, 4, ["api #1", "api #2"]), machine("b", 4, 4)],
  )
}

test "a moving copy occupies both machines, and then only the new one" {
  move = make_move(sample(), 0, replica("api #2"), :transfer(1))
  expect placement(move.during) == ["a: api #1, api #2", "b: api #2"]
  expect placement(move.after) == ["a: api #1", "b: api #2"]
}

test "a paused copy gets no replacement" {
  move = make_move(sample(), 0, replica("api #1"), :pause)
  expect placement(move.after) == ["a: api #2", "b: "]
}
