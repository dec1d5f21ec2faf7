// When the page calls a machine ready for its upgrade.
import test_tabs { css, open_tab }
import ./drain { attempt_drain }
import ./support/clicking { choose }
import ./support/fixtures { roomy_pair }
import ./support/opening { open_board }
import ./support/reading { badges }
import ./support/sketches { seeded_board }
import ./support/storing { store_board }

with test_tabs

test "an empty machine is called ready only while it's closed" {
  caution = "Nothing runs on pine, but other plans may count on it. Close it before its upgrade."
  tab = open_board(roomy_pair())
  tab.click("pine: Empty")
  expect not tab.has_text(css("body"), "ready for its upgrade")
  expect tab.is_visible(caution) and badges(tab) == ["Drains in 1 move", "Empty"]

  tab.click("Close pine")
  expect tab.is_visible("Nothing runs on pine, so it's ready for its upgrade.")
  expect not tab.is_visible(caution) and badges(tab) == ["No plan found", "Empty"]
  expect tab.is_focused("Reopen pine")

  tab.click(each("Undo", "Reopen pine"))
  expect not tab.has_text(css("body"), "ready for its upgrade")
  expect tab.is_visible(caution) and badges(tab) == ["Drains in 1 move", "Empty"]
}

test "on any board, no plan sends a copy to a machine that's called ready" {
  set_time_limit(120s)
  tab = open_tab("/")
  var kinds = Set<(Bool, Bool)>()
  for seed in 0..10 {
    board = seeded_board(seed, :plain).edited(it => {
      for at in 0..it.machines.size by 2 { it.machines[at].replicas.clear() }
    })

    machines = board.cluster.machines
    attempts = List.filled_by(machines.size, source => attempt_drain(board, source, false))
    targets = attempts.flat_map(attempt => attempt.moves.filter_map(move => move.target()))
    store_board(tab, board.cluster)
    for at, machine in machines {
      tab.click(css("#badge-{at}"))
      is_called_ready = tab.has_text(css("body"), "ready for its upgrade")
      expect not (is_called_ready and targets.has(at))
      expect is_called_ready == (machine.replicas.is_empty() and machine.is_closed)
      _ = kinds.add((machine.replicas.is_empty(), machine.is_closed))
      tab.click("Close the plan")
    }
  }

  // Machines have been seen empty and not, both closed and open.
  expect kinds.size == 4
}

test "an empty machine that's upgraded isn't said to need its upgrade" {
  tab = open_board(roomy_pair())
  tab.click("pine: Empty")
  expect tab.has_text(css(".panel"), "its upgrade")
  choose(tab, "pine", "Mark as upgraded")
  expect tab.texts(css(".panel-body p")) == ["Nothing runs on pine, and it's already upgraded."]
}
