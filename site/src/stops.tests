// A badge's plan for a machine that runs a ticked service.
import test_tabs { css, wait }
import ./cluster { Cluster }
import ./support/clicking { copied_runbook, toggle_tick }
import ./support/fixtures { agent_pair, machine, replica, service }
import ./support/opening { open_board }
import ./support/reading { badges, copies_in_tray, copies_on, steps }

with test_tabs

test "a tick turns the agent's badges green, with pausing on or off" {
  tab = open_board(agent_pair(is_ticked: false))
  expect badges(tab) == ["No plan found", "No plan found"]
  toggle_tick(tab, "logs")
  if each(false, true) { tab.click("Let spare copies pause") }
  expect badges(tab) == ["Drains in 1 move", "Nothing to move"]
  expect tab.is_visible("Plans found for 2 of 2 machines")

  // The style sheet draws both of these in green.
  expect tab.attribute("oak: Drains in 1 move", "data-verdict") == "rehoused"
  expect tab.attribute("pine: Nothing to move", "data-verdict") == "only_stops"
}

test "a runbook stops a ticked copy after the moves, even if another machine has room" {
  var cluster = agent_pair()
  if each(false, true) { cluster.machines.push(machine("elm", 6, 4)) }
  tab = open_board(cluster)
  tab.click("oak: Drains in 1 move")
  expect copied_runbook(tab) == """
    # Draining oak

    1. web #1 → pine
       - Start on pine. Once it's up, stop on oak.
       - pine reaches 5 / 8 GiB and 1.5 / 4 CPU
       - web keeps 1 running, minimum 1
    2. Stop logs #1
       - It stops with oak, and isn't moved.
       - logs keeps 1 running, minimum 1

    ## Once oak is back

    3. Start logs #1 on oak
       - oak reaches 3 / 16 GiB and 0.5 / 8 CPU
       - logs is back to 2 running
    """

  tab.click("pine: Nothing to move")
  expect copied_runbook(tab) == """
    # Draining pine

    1. Stop logs #2
       - It stops with pine, and isn't moved.
       - logs keeps 1 running, minimum 1

    ## Once pine is back

    2. Start logs #2 on pine
       - pine reaches 3 / 8 GiB and 0.5 / 4 CPU
       - logs is back to 2 running
    """
}

test "applying a plan leaves its ticked copy in the tray" {
  tab = open_board(agent_pair())
  tab.click("oak: Drains in 1 move")
  tab.click("Apply to board")
  expect copies_on(tab, "oak").is_empty() and copies_on(tab, "pine") == ["logs #2", "web #1"]
  expect tab.texts(css(".machine.closed h3")) == ["oak"]
  expect copies_in_tray(tab) == ["logs #1"]
}

test "a plan with nothing to move is rehearsed and applied, and only then is its machine ready" {
  tab = open_board(agent_pair())
  tab.click("pine: Nothing to move")
  expect tab.texts(css(".panel h3")) == ["Stops, in order", "Once pine is back"]
  expect tab.is_visible("It stops with pine, and isn't moved.")
  expect not tab.has_text(css(".panel"), "Nothing runs on pine")
  tab.click("Rehearse")
  expect tab.is_visible("Move 1 of 1: Stop logs #2")
  expect tab.texts(css("[data-role=stopping] b")) == ["logs #2"]
  wait(3s)
  expect tab.is_visible("pine would be empty") and tab.has_text(css(".tray"), "logs #2")
  tab.click("Apply to board")
  expect tab.is_visible("Nothing runs on pine, so it's ready for its upgrade.")
  expect copies_in_tray(tab) == ["logs #2"]
}

test "a tick lets no other service pause, and its copy starts again after the paused ones" {
  var cluster = agent_pair()
  cluster.services["db"] = service("db", 3, 1, copies: 2, minimum: 1, apart_from: ["db"]).1
  for at in 0..2 { cluster.machines[at].replicas.push(replica("db #{at + 1}")) }
  tab = open_board(cluster)
  tab.click("oak: No plan found")
  expect tab.texts(css(".stuck b")) == ["db #1"]
  tab.click("Let spare copies pause")
  expect tab.attribute("oak: Drains by pausing 1 copy", "data-verdict") == "pauses"
  expect steps(tab) == [
    "Pause db #1",
    "web #1 → pine",
    "Stop logs #1",
    "Start db #1 on oak",
    "Start logs #1 on oak",
  ]
}

test "a stop that would take a service below its minimum isn't offered, and the panel says why" {
  var cluster = agent_pair()
  cluster.services["logs"].minimum = 2
  cluster.machines.push(machine("elm", 6, 4))
  tab = open_board(cluster, may_pause: each(false, true))
  expect badges(tab) == ["No plan found", "No plan found", "Empty"]
  tab.click("oak: No plan found")
  expect tab.texts(css(".stuck b, .stuck p")) == [
    "logs #1",
    "This copy stops with its machine, but that would take logs below its minimum of 2.",
  ]
  expect tab.count(css(".refusals, .remedy")) == 0 and not tab.is_visible("Apply to board")
}
