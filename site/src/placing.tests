import ./machine_edits { set_closed }
import ./support/fixtures { half_placed_board, placement, replica }
import ./support/sketches { Sketch }

test "a copy is placed only where the rules allow" {
  moved = half_placed_board().edited(it => place(edit it, replica("api #1"), "c", 9))
  expect placement(moved.cluster.machines) == ["a: api #4", "b: db #2", "c: api #1"]
  expect half_placed_board()
    .edited(it => place(edit it, replica("api #1"), "b", 0)) fails :together("b", _, _)
}

test "a closed machine's copies can be reordered, but it takes no new one" {
  closed = half_placed_board().edited(it => set_closed(edit it, "a", true))
  reordered = closed.edited(it => place(edit it, replica("api #1"), "a", 0))
  expect placement(reordered.cluster.machines)[0] == "a: api #1, api #4"
  expect closed.edited(it => place(edit it, replica("api #2"), "a", 0)) fails :closed("a")
}

test "the rest are placed largest first, and what doesn't fit stays unplaced" {
  cluster = half_placed_board().edited(it => place_the_rest(edit it)).cluster
  expect placement(cluster.machines) == ["a: api #4, api #1, api #2", "b: db #2", "c: db #1"]
}

test "placing the rest is never refused, and leaves nothing that fits" (sketch: Sketch) {
  board = sketch.board()
  cluster = board.edited(it => place_the_rest(edit it)).cluster
  expect cluster.machines.filter(it => it.is_closed)
    == board.cluster.machines.filter(it => it.is_closed)
  expect cluster.unplaced().all(it => cluster.hosts_for(it).is_empty())
}

test "leaving the ticked copies leaves no other that fits" (sketch: Sketch) {
  cluster = sketch.board().edited(it => place_the_rest(edit it, leaves_ticked: true)).cluster
  others = cluster.unplaced().filter(it => not it.stops_with_machine(cluster.services))
  expect others.all(it => cluster.hosts_for(it).is_empty())
}
