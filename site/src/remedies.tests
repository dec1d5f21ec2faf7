import ./cluster { Count }
import ./fixtures { Sketch, cluster_of, machine, replica, service }

fn sample(web_minimum: Count) -> Board {
  services = [
    service("db", 8, 1, minimum: 1),
    service("web", 2, 1, copies: 2, minimum: web_minimum),
  ]
  Board.of(cluster_of(services, [
    machine("a", 16, 4, ["db #1"]),
    machine("b", 8, 4, ["web #1"]),
    machine("c", 2, 4),
  ]))
}

test "a copy that's in the way is shifted, but never onto the machine being drained" {
  expect find_remedies(sample(1), 0, false) == [:shift(replica("web #1"), "b", "c"), :add_twin("a")]
  smaller = sample(1).edited(it => edits.remove_machine(edit it, "c"))
  expect find_remedies(smaller, 0, false) == [:add_twin("a")]
}

test "a copy isn't shifted while its service is below its minimum" {
  expect find_remedies(sample(2), 0, false) == [:add_twin("a")]
}

test "only placing its other copies helps a service that's below its minimum" {
  expect find_remedies(sample(2), 1, false) == [:place_the_rest]
}

test "reopening a machine is offered only if that helps" {
  board = sample(0).edited(it => {
    edits.unplace(edit it, replica("web #1"))
    for name in ["b", "c"] { edits.set_closed(edit it, name, true) }
  })

  expect find_remedies(board, 0, false) == [:reopen("b"), :add_twin("a")]
}

test "a remedy may count on a pause only if pausing is allowed" {
  board = Board.of(
    cluster_of(
      [service("db", 8, 1, minimum: 1), service("job", 4, 1)],
      [machine("a", 12, 4, ["db #1", "job #1"]), Machine { ..machine("b", 8, 4), is_closed: true }],
    )
  )

  expect find_remedies(board, 0, true) == [:reopen("b"), :add_twin("a")]
  expect find_remedies(board, 0, false) == [:add_twin("a")]
}

test "on generated boards, every remedy that's offered is accepted, and gives a plan" {
  var shifts = 0
  for seed in 0..300 {
    (board, may_pause) = (Sketch.from_seed(seed).board(), seed % 3 == 0)
    for source, drained in board.cluster.machines {
      stuck = attempt_drain(board, source, may_pause).stuck else continue
      for remedy in find_remedies(board, source, may_pause) {
        changed = board.edited(it => remedy.apply(edit it))
        expect attempt_drain(changed, source, may_pause or remedy == :allow_pausing).is_offered()
        if remedy is :shift(moved, from, to) {
          shifts += 1
          expect moved != stuck.replica and from != to and not [from, to].has(drained.name)
        }
      }
    }
  }

  expect shifts >= 20
}
