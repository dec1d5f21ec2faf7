// A plan's steps, as the runbook and the panel give them.
import test_tabs { css, wait }
import ./support/fixtures { cluster_of, crowded_pair, machine, roomy_pair, service }
import ./support/opening { open_board }
import ./support/reading { copies_in_tray, copies_on }

with test_tabs

test "a runbook warns of an outage, and ends by starting the copies that it paused" {
  tab = open_board(crowded_pair(), may_pause: true)
  tab.click("oak: Drains by pausing 2 copies")
  tab.click("Copy runbook")
  expect tab.copied() == """
    # Draining oak

    1. Pause db #1
       - No machine can take it at this point, so stop it on oak.
       - db keeps 1 running, minimum 1
    2. Pause batch #1
       - No machine can take it at this point, so stop it on oak.
       - batch is down until oak is back
    3. web #1 → pine
       - Start on pine. Once it's up, stop on oak.
       - pine reaches 10 / 12 GiB and 3 / 4 CPU
       - web keeps 1 running, minimum 1

    ## Once oak is back

    4. Start db #1 on oak
       - oak reaches 8 / 16 GiB and 2 / 8 CPU
       - db is back to 2 running
    5. Start batch #1 on oak
       - oak reaches 14 / 16 GiB and 3 / 8 CPU
       - batch is back to 1 running
    """
}

test "the panel lists the restarts, numbered on from the moves" {
  tab = open_board(crowded_pair(), may_pause: true)
  tab.click("oak: Drains by pausing 2 copies")
  expect tab.texts(css(".panel h3")) == ["Moves, in order", "Once oak is back"]
  expect tab.texts(css(".panel li b")) == [
    "Pause db #1",
    "Pause batch #1",
    "web #1 → pine",
    "Start db #1 on oak",
    "Start batch #1 on oak",
  ]
  expect tab.attribute(css("ol:has(.restart)"), "start") == "4"
  expect tab.texts(css(".restart small")) == [
    "oak reaches 8 / 16 GiB and 2 / 8 CPU",
    "db is back to 2 running",
    "oak reaches 14 / 16 GiB and 3 / 8 CPU",
    "batch is back to 1 running",
  ]
}

test "rehearsing and applying a plan leave out its restarts" {
  tab = open_board(crowded_pair(), may_pause: true)
  tab.click("oak: Drains by pausing 2 copies")
  tab.click("Rehearse")
  expect tab.is_visible("Move 1 of 3: Pause db #1")
  wait(7s)
  expect tab.is_visible("oak would be empty") and copies_on(tab, "oak").is_empty()
  tab.click("Apply to board")
  expect copies_on(tab, "oak").is_empty() and copies_on(tab, "pine") == ["db #2", "web #1"]
  expect tab.texts(css(".machine.closed h3")) == ["oak"]
  expect copies_in_tray(tab) == ["db #1", "batch #1"]
}

test "a failed attempt has no restarts, though it paused copies" {
  tab = open_board(crowded_pair(pine_memory: 9), may_pause: true)
  tab.click("oak: No plan found")
  expect tab.texts(css(".panel li b")) == ["Pause db #1", "Pause batch #1"]
  expect tab.texts(css(".stuck b")) == ["web #1"]
  expect not tab.is_visible("Once oak is back") and not tab.is_visible("Copy runbook")
}

test "a plan that pauses nothing ends with its last move" {
  tab = open_board(roomy_pair(), may_pause: each(false, true))
  tab.click("oak: Drains in 1 move")
  expect tab.texts(css(".panel h3")) == ["Moves, in order"]
  tab.click("Copy runbook")
  expect tab.copied() == """
    # Draining oak

    1. web #1 → pine
       - Start on pine. Once it's up, stop on oak.
       - pine reaches 2 / 12 GiB and 1 / 4 CPU
       - web keeps 1 running, minimum 1
    """
}

test "only the pause that stops a service's last copy is a warning" {
  lone =
    cluster_of([service("job", 6, 1, copies: 2)], [machine("oak", 16, 8, ["job #1", "job #2"])])
  tab = open_board(lone, may_pause: true)
  tab.click("oak: Drains by pausing 2 copies")
  expect tab.texts(css(".panel li b, .panel li small")) == [
    "Pause job #1",
    "job keeps 1 running, minimum 0",
    "Pause job #2",
    "job is down until oak is back",
    "Start job #1 on oak",
    "oak reaches 6 / 16 GiB and 1 / 8 CPU",
    "job is back to 1 running",
    "Start job #2 on oak",
    "oak reaches 12 / 16 GiB and 2 / 8 CPU",
    "job is back to 2 running",
  ]
  expect tab.texts(css(".panel .warning")) == ["job is down until oak is back"]
}
