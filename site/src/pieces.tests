import ./support/fixtures { cluster_of, machine, replica, service }

test "small copies of one color share a piece, and wide or moving ones keep their own" {
  var cluster = cluster_of(
    [service("db", 2, 1, copies: 2), service("web", 1, 1, copies: 3), service("job", 1, 1)],
    [machine("oak", 80, 8, ["web #1", "db #1", "job #1", "web #2", "db #2", "web #3"])],
  )
  cluster.services["job"].color = 1
  pieces = pieces_of(cluster.machines[0], :memory, cluster.services, replica("web #2"))
  expect pieces.map(it => (it.color, it.thousandths, it.is_wide, it.is_moving)) == [
    (0, 2000, false, false),
    (0, 2000, true, false),
    (1, 1000, false, false),
    (0, 1000, false, true),
    (0, 2000, true, false),
  ]
}
