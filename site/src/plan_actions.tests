import json
import test_tabs { css, open_tab, wait }
import ./example { example_board }
import ./placing
import ./support/clicking { choose }
import ./support/fixtures { cluster_of, crowded_pair, machine, replica, service }
import ./support/opening { open_board }
import ./support/reading { badges, copies_in_tray, copies_on }
import ./support/storing { store_text, stored_text }

with test_tabs

test "an applied plan empties and closes its machine, which no plan uses until it's reopened" {
  tab = open_tab("/")
  tab.click("cedar: Drains in 3 moves")
  tab.click("Rehearse")
  tab.click("Apply to board")
  expect copies_on(tab, "cedar").is_empty() and copies_on(tab, "hazel").has("search #1")
  expect badges(tab)[..3] == ["No plan found", "No plan found", "Empty"]
  tab.click("Reopen cedar")
  expect badges(tab)[..3] == ["Drains in 4 moves", "Drains in 3 moves", "Empty"]
}

test "a paused copy waits in the tray" {
  tab = open_tab("/")
  tab.click("Let spare copies pause")
  tab.click("birch: Drains by pausing 1 copy")
  tab.click("Apply to board")
  expect copies_in_tray(tab) == ["postgres #2"]
}

test "once a plan is lost, there's nothing to apply or to copy" {
  tab = open_tab("/")
  tab.click("cedar: Drains in 3 moves")
  expect tab.is_visible("Apply to board") and tab.is_visible("Copy runbook")
  choose(tab, "hazel", "Close to new copies")
  expect not tab.is_visible("Apply to board") and not tab.is_visible("Copy runbook")
  choose(tab, "hazel", "Reopen")
  expect tab.is_visible("Apply to board")
}

test "each verdict has its own badge, and only a whole plan can be applied or copied" {
  (name, words, verdict, moves, is_offered) = each(
    ("a", "No plan found", "stuck", 1, false),
    ("b", "Drains by pausing 1 copy", "pauses", 2, true),
    ("c", "Drains in 1 move", "rehoused", 1, true),
    ("d", "Empty", "empty", 0, false),
  )

  // The only room is on d, for one web. A job can be spared, and the db can't.
  services = [
    service("web", 4, 1, copies: 3),
    service("db", 2, 1, minimum: 1),
    service("job", 2, 1),
  ]
  cluster = cluster_of(services, [
    machine("a", 6, 2, ["web #1", "db #1"]),
    machine("b", 6, 2, ["web #2", "job #1"]),
    machine("c", 4, 1, ["web #3"]),
    machine("d", 4, 1),
  ])

  tab = open_board(cluster, may_pause: true)
  expect tab.is_visible("Plans found for 3 of 4 machines")
  tab.click("{name}: {words}")
  expect tab.attribute("{name}: {words}", "data-verdict") == verdict
  expect tab.attribute(css(".panel"), "data-verdict") == verdict
  expect tab.count(css(".move")) == moves
  expect tab.is_visible("Apply to board") == is_offered
  expect tab.is_visible("Copy runbook") == is_offered
}

test "a plan isn't applied over a change that another tab has just made" {
  tab = open_tab("/")
  tab.click("Let spare copies pause")
  tab.click("birch: Drains by pausing 1 copy")

  // The plan pauses postgres #2, which is now the only one running.
  theirs =
    json.encode(example_board().edited(it => placing.unplace(edit it, replica("postgres #1"))))
  store_text(tab, theirs, is_heard: false)
  tab.click("Apply to board")
  expect tab.is_visible("Another tab has changed the board, so that wasn't done.")
  expect stored_text(tab) == theirs
}

test "rehearsing and applying a plan leave out its restarts" {
  tab = open_board(crowded_pair(), may_pause: true)
  tab.click("oak: Drains by pausing 2 copies")
  tab.click("Rehearse")
  expect tab.is_visible("Move 1 of 3: Pause db #1")
  wait(7s)
  expect tab.is_visible("oak would be empty") and copies_on(tab, "oak").is_empty()
  tab.click("Apply to board")
  expect copies_on(tab, "oak").is_empty() and copies_on(tab, "pine") == ["db #2", "web #1"]
  expect tab.texts(css(".machine.closed h3")) == ["oak"]
  expect copies_in_tray(tab) == ["db #1", "batch #1"]
}
