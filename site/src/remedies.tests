import ./cluster { Count }
import ./fixtures { cluster_of, machine, replica, service }

fn sample(web_minimum: Count) -> Board {
  services = [
    service("db", 8, 1, minimum: 1),
    service("web", 2, 1, copies: 2, minimum: web_minimum),
  ]
  Board.of(cluster_of(services, [
    machine("a", 16, 4, ["db #1"]),
    machine("b", 8, 4, ["web #1"]),
    machine("c", 2, 4),
  ]))
}

test "a copy that's in the way is shifted, but never onto the machine being drained" {
  expect find_remedies(sample(1), 0, false) == [:shift(replica("web #1"), "b", "c"), :add_twin("a")]
  smaller = sample(1).edited(it => edits.remove_machine(edit it, "c"))
  expect find_remedies(smaller, 0, false) == [:add_twin("a")]
}

test "a copy isn't shifted while its service is below its minimum" {
  expect find_remedies(sample(2), 0, false) == [:add_twin("a")]
}

test "only placing its other copies helps a service that's below its minimum" {
  expect find_remedies(sample(2), 1, false) == [:place_the_rest]
}

test "reopening a machine is offered only if that helps" {
  board = sample(0).edited(it => {
    edits.unplace(edit it, replica("web #1"))
    for name in ["b", "c"] { edits.set_closed(edit it, name, true) }
  })

  expect find_remedies(board, 0, false) == [:reopen("b"), :add_twin("a")]
}
