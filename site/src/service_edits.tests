import ./support/fixtures { half_placed_board, placement, service }

test "a renamed service keeps its place in the list, its copies and its rules" {
  (name, changed) = service("web", 2, 1, copies: 4, apart_from: ["db"])
  cluster = half_placed_board().edited(it => set_service(edit it, "api", name, changed)).cluster
  expect cluster.services.keys() == ["web", "db"] and cluster.rivals("db") == ["web"]
  expect placement(cluster.machines)[0] == "a: web #4, web #1"
  expect half_placed_board()
    .edited(it => set_service(edit it, "api", "db", changed)) fails :name_taken("db")
  expect half_placed_board()
    .edited(it => set_service(edit it, none, "db", changed)) fails :name_taken("db")
}

test "a rule can be lifted from the service that it wasn't written on" {
  cluster = half_placed_board()
    .edited(it => set_service(edit it, "api", "api", service("api", 2, 1, copies: 4).1)).cluster
  expect cluster.services["db"].apart_from == ["db"]
}

test "cutting a service's copies drops the unplaced ones first" {
  (copies, left) = each((2, "a: api #2, api #1"), (1, "a: api #1"), (0, "a: "))
  cut = half_placed_board()
    .edited(it => set_service(edit it, "api", "api", service("api", 2, 1, copies: copies).1))
  expect placement(cut.cluster.machines)[0] == left
}

test "removing a service takes its copies and the rules about it" {
  cluster = half_placed_board().edited(it => remove_service(edit it, "api")).cluster
  expect placement(cluster.machines) == ["a: ", "b: db #2", "c: "]
  expect cluster.services["db"].apart_from == ["db"]
}
