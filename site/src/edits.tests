import ./board { Board }
import ./drain { attempt_drain }
import ./support/fixtures { cluster_of, machine, placement, replica, service }
import ./support/sketches { Sketch }

fn sample() -> Board {
  Board.of(
    cluster_of(
      [service("api", 2, 1, copies: 4), service("db", 6, 1, copies: 2, apart_from: ["db", "api"])],
      [
        machine("a", 6, 4, ["api #4", "api #1"]),
        machine("b", 16, 4, ["db #2"]),
        machine("c", 8, 4),
      ],
    )
  )
}

test "a machine can be renamed and resized, but not below what it holds" {
  renamed =
    sample().edited(it => save_machine(edit it, "a", "z", Resources { memory: 4, processors: 2 }))
  expect renamed.cluster.machines[0] == machine("z", 4, 2, ["api #4", "api #1"])
  tiny = Resources { memory: 3, processors: 2 }
  expect sample().edited(it => save_machine(edit it, "a", "a", tiny)) fails :over_capacity(
    "a",
    :memory,
    1000,
  )
  expect sample().edited(it => save_machine(edit it, none, "a", tiny)) fails :name_taken("a")
  expect sample().edited(it => save_machine(edit it, "gone", "d", tiny)) fails :unknown("gone")
}

test "removing a machine leaves its copies unplaced" {
  expect sample()
    .edited(it => remove_machine(edit it, "b")).cluster
    .unplaced()
    .has(replica("db #2"))
}

test "a renamed service keeps its place in the list, its copies and its rules" {
  (name, changed) = service("web", 2, 1, copies: 4, apart_from: ["db"])
  cluster = sample().edited(it => save_service(edit it, "api", name, changed)).cluster
  expect cluster.services.keys() == ["web", "db"] and rivals(cluster, "db") == ["web"]
  expect placement(cluster.machines)[0] == "a: web #4, web #1"
  expect sample().edited(it => save_service(edit it, "api", "db", changed)) fails :name_taken("db")
  expect sample().edited(it => save_service(edit it, none, "db", changed)) fails :name_taken("db")
}

test "a rule can be lifted from the service that it wasn't written on" {
  cluster = sample()
    .edited(it => save_service(edit it, "api", "api", service("api", 2, 1, copies: 4).1)).cluster
  expect cluster.services["db"].apart_from == ["db"]
}

test "cutting a service's copies drops the unplaced ones first" {
  (copies, left) = each((2, "a: api #2, api #1"), (1, "a: api #1"), (0, "a: "))
  cut = sample()
    .edited(it => save_service(edit it, "api", "api", service("api", 2, 1, copies: copies).1))
  expect placement(cut.cluster.machines)[0] == left
}

test "removing a service takes its copies and the rules about it" {
  cluster = sample().edited(it => remove_service(edit it, "api")).cluster
  expect placement(cluster.machines) == ["a: ", "b: db #2", "c: "]
  expect cluster.services["db"].apart_from == ["db"]
}

test "a copy is placed only where the rules allow" {
  moved = sample().edited(it => place(edit it, replica("api #1"), "c", 9))
  expect placement(moved.cluster.machines) == ["a: api #4", "b: db #2", "c: api #1"]
  expect sample().edited(it => place(edit it, replica("api #1"), "b", 0)) fails :together("b", _, _)
}

test "a closed machine's copies can be reordered, but it takes no new one" {
  closed = sample().edited(it => set_closed(edit it, "a", true))
  reordered = closed.edited(it => place(edit it, replica("api #1"), "a", 0))
  expect placement(reordered.cluster.machines)[0] == "a: api #1, api #4"
  expect closed.edited(it => place(edit it, replica("api #2"), "a", 0)) fails :closed("a")
}

test "the rest are placed largest first, and what doesn't fit stays unplaced" {
  cluster = sample().edited(it => place_the_rest(edit it)).cluster
  expect placement(cluster.machines) == ["a: api #4, api #1, api #2", "b: db #2", "c: db #1"]
}

test "placing the rest is never refused, and leaves nothing that fits" (sketch: Sketch) {
  board = sketch.board()
  cluster = board.edited(it => place_the_rest(edit it)).cluster
  expect cluster.machines.filter(it => it.is_closed)
    == board.cluster.machines.filter(it => it.is_closed)
  expect cluster.unplaced().all(it => cluster.hosts_for(it).is_empty())
}

test "leaving the ticked copies leaves no other that fits" (sketch: Sketch) {
  cluster = sketch.board().edited(it => place_the_rest(edit it, leaves_ticked: true)).cluster
  others = cluster.unplaced().filter(it => not it.stops_with_machine(cluster.services))
  expect others.all(it => cluster.hosts_for(it).is_empty())
}

test "a plan can't be carried out on a board that has changed" {
  plan = attempt_drain(sample(), 0, false)
  changed = sample().edited(it => remove_machine(edit it, "c"))
  expect changed.edited(it => carry_out(edit it, plan)) fails :out_of_date
}
