import ./cluster { Count }
import ./support/fixtures { cluster_of, machine, replica, service }
import ./support/sketches { Variety, seeded_board }

fn sample(web_minimum: Count) -> Board {
  services = [
    service("db", 8, 1, minimum: 1),
    service("web", 2, 1, copies: 2, minimum: web_minimum),
  ]
  Board.of(cluster_of(services, [
    machine("a", 16, 4, ["db #1"]),
    machine("b", 8, 4, ["web #1"]),
    machine("c", 2, 4),
  ]))
}

test "a copy that's in the way is shifted, but never onto the machine being drained" {
  expect find_remedies(sample(1), 0, false) == [:shift(replica("web #1"), "b", "c"), :add_twin("a")]
  smaller = sample(1).edited(it => machine_edits.remove_machine(edit it, "c"))
  expect find_remedies(smaller, 0, false) == [:add_twin("a")]
}

test "a copy isn't shifted while its service is below its minimum" {
  expect find_remedies(sample(2), 0, false) == [:add_twin("a")]
}

test "ticked copies aren't shifted, and don't use up the tries" {
  services = [
    service("db", 8, 1, minimum: 1),
    service("logs", 1, 0.1, copies: 13, is_ticked: true),
    service("web", 2, 1),
  ]
  machines = [machine("a", 8, 4, ["db #1"]), machine("b", 8, 4, ["web #1"]), machine("c", 2, 4)]
  crowd = List.filled_by(13, i => machine("m{i}", 8, 1, ["logs #{i + 1}"]))
  board = Board.of(cluster_of(services, machines + crowd))
  expect find_remedies(board, 0, false) == [:shift(replica("web #1"), "b", "c"), :add_twin("a")]
}

test "placing a ticked service's other copies isn't suggested, though it could then spare one" {
  services = [service("logs", 1, 1, copies: 2, minimum: 1, is_ticked: true)]
  board = Board.of(cluster_of(services, [machine("a", 2, 2, ["logs #1"]), machine("b", 2, 2)]))
  expect find_remedies(board, 0, each(false, true)).is_empty()
}

test "placing the others is suggested even where a ticked copy would have taken their room" {
  services = [service("logs", 3, 1, is_ticked: true), service("web", 2, 1, copies: 2, minimum: 2)]
  board = Board.of(cluster_of(services, [machine("a", 2, 2, ["web #1"]), machine("b", 4, 2)]))
  expect find_remedies(board, 0, false) == [:place_the_rest]
}

test "only placing its other copies helps a service that's below its minimum" {
  expect find_remedies(sample(2), 1, false) == [:place_the_rest]
}

test "reopening a machine is offered only if that helps" {
  board = sample(0).edited(it => {
    placing.unplace(edit it, replica("web #1"))
    for name in ["b", "c"] { machine_edits.set_closed(edit it, name, true) }
  })

  expect find_remedies(board, 0, false) == [:reopen("b"), :add_twin("a")]
}

test "a remedy may count on a pause only if pausing is allowed" {
  board = Board.of(
    cluster_of(
      [service("db", 8, 1, minimum: 1), service("job", 4, 1)],
      [machine("a", 12, 4, ["db #1", "job #1"]), Machine { ..machine("b", 8, 4), is_closed: true }],
    )
  )

  expect find_remedies(board, 0, true) == [:reopen("b"), :add_twin("a")]
  expect find_remedies(board, 0, false) == [:add_twin("a")]
}

test "on generated boards, every remedy that's offered is accepted, and gives a plan" {
  variety = each(Variety.plain, Variety.ticked)
  var shifts = 0
  for seed in 0..300 {
    (board, may_pause) = (seeded_board(seed, variety), seed % 3 == 0)
    for source, drained in board.cluster.machines {
      stuck = attempt_drain(board, source, may_pause).stuck else continue
      for remedy in find_remedies(board, source, may_pause) {
        changed = board.edited(it => remedy.apply(edit it))
        expect attempt_drain(changed, source, may_pause or remedy == :allow_pausing).is_offered()
        if remedy is :shift(moved, from, to) {
          shifts += 1
          expect not board.cluster.services[moved.service].stops_with_machine
          expect moved != stuck.replica and from != to and not [from, to].has(drained.name)
        }
      }
    }
  }

  expect shifts >= 20
}

fn upgrade_remedies(board: Board, may_pause: Bool = false) -> List<Remedy> {
  find_upgrade_remedies(board, plan_upgrade(board, may_pause), may_pause)
}

test "an upgrade's spare is the size of the largest machine that's left over" {
  machines = [
    machine("a", 7, 9, ["db #1"]),
    machine("b", 8, 4, ["db #2"]),
    machine("c", 8, 5, ["db #3"]),
    machine("d", 8, 5, ["db #4"]),
    machine("e", 64, 0.5),
  ]
  board = Board.of(cluster_of([service("db", 6, 1, copies: 4, minimum: 4)], machines))
  expect upgrade_remedies(board) == [:add_twin("c")]
}

test "a spare that would leave any machine without a round isn't suggested" {
  services = [service("db", 8, 1), service("job", 1, 8)]
  machines = [machine("a", 8, 1, ["db #1"]), machine("b", 1, 8, ["job #1"])]
  expect upgrade_remedies(Board.of(cluster_of(services, machines))) == [:allow_pausing]
}

test "on generated boards, an upgrade's remedies are offered exactly when they complete it" {
  variety = each(Variety.marked, Variety.ticked)
  var counts = Set<Int>()
  for seed in 0..300 {
    (board, may_pause) = (seeded_board(seed, variety), seed % 3 == 0)
    left_over = plan_upgrade(board, may_pause).stuck.map(it => it.machine())
    var expected = List<Remedy>()
    if left_over.sorted_by(it => (-it.capacity.memory.units, -it.capacity.processors.units)).first()
        is some(largest) {
      with_spare =
        board.edited(it => it.machines.push(Machine { name: "new", capacity: largest.capacity }))
      if plan_upgrade(with_spare, may_pause).stuck.is_empty() {
        expected.push(:add_twin(largest.name))
      }

      if plan_upgrade(board, true).stuck.is_empty() { expected.push(:allow_pausing) }
      _ = counts.add(expected.size)
    }

    expect upgrade_remedies(board, may_pause: may_pause) == expected
  }

  expect counts.size == 3
}
