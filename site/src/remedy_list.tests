import json
import test_tabs { css, open_tab }
import ./cluster { Cluster, Machine }
import ./example { example_board }
import ./placing
import ./support/clicking { choose_round, toggle_tick }
import ./support/fixtures {
  agent_pair, cluster_of, db_pair, lopsided_pair, machine, replica, service,
}
import ./support/opening { open_board, open_upgrade }
import ./support/reading {
  badges, copies_in_tray, copies_on, panel_title, round_outcomes, round_titles, steps,
}
import ./support/storing { store_text, stored_text }

with test_tabs

test "each remedy gives the plan that it promises" {
  (remedy, outcome) = each(
    ("Move redis #2 from hazel to cedar first", "Drains in 4 moves"),
    ("Add a spare machine the size of alder", "Drains in 4 moves"),
    ("Pause spare copies that have nowhere to go", "Drains by pausing 1 copy"),
  )
  tab = open_tab("/")
  tab.click("alder: No plan found")
  expect tab.count(css(".remedy")) == 3
  tab.click(remedy)
  expect tab.texts(css(".outcome")) == [outcome]
}

test "a suggested move isn't made once another tab has stopped that copy, or one that it needs" {
  tab = open_tab("/")
  tab.click("alder: No plan found")
  stopped = replica(each("redis #1", "redis #2"))
  theirs = json.encode(example_board().edited(it => placing.unplace(edit it, stopped)))
  store_text(tab, theirs, is_heard: false)
  tab.click("Move redis #2 from hazel to cedar first")
  expect stored_text(tab) == theirs
  expect tab.is_visible("Another tab has changed the board, so that wasn't done.")
}

test "no suggestion starts a stopped agent on another machine, though Place for me does" {
  var cluster = agent_pair()
  cluster.machines.push(machine("elm", 6, 4))
  tab = open_board(cluster)
  tab.click("oak: Drains in 1 move")
  tab.click("Apply to board")
  tab.click("pine: No plan found")
  expect tab.texts(css(".panel .stuck b")) == ["logs #2"] and tab.texts(css(".remedy")).is_empty()
  tab.click("Place for me")
  expect copies_on(tab, "elm") == ["logs #1"]
}

test "the suggestion to place copies leaves the ticked ones in the tray" {
  services = [service("logs", 3, 0.5, is_ticked: true), service("web", 2, 1, copies: 2, minimum: 2)]
  tab = open_board(cluster_of(services, [machine("oak", 16, 8, ["web #1"]), machine("pine", 8, 4)]))
  tab.click("oak: No plan found")
  expect tab.texts(css(".remedy")) == ["Place the copies that aren't running"]
  tab.click("Place the copies that aren't running")
  expect copies_on(tab, "oak") == ["web #1", "web #2"]
  expect copies_in_tray(tab) == ["logs #1"] and badges(tab)[0] == "Drains in 2 moves"
}

test "a spare machine, or pausing, gives every waiting machine a round" {
  (spare, pause) =
    ("Add a spare machine the size of oak", "Pause spare copies that have nowhere to go")
  tab = open_upgrade(db_pair())
  expect tab.texts(css(".remedy")) == [spare, pause] and tab.count(css(".record")) == 0
  if each(false, true) {
    tab.click(pause)
    expect panel_title(tab) == "Rounds found for 2 of 2 waiting machines"
    expect tab.is_checked("Let spare copies pause")
    return
  }

  tab.click(spare)
  expect round_titles(tab) == ["Round 1: spare-1", "Round 2: oak", "Round 3: pine"]
  expect round_outcomes(tab)[0] == "Empty" and tab.count(css(".remedy")) == 0
  listed = round_titles(tab).map(title => {
    choose_round(tab, title)
    steps(tab).join(", ")
  })

  expect listed == [
    "Upgrade spare-1",
    "db #1 → spare-1, web #1 → spare-1, Upgrade oak",
    "db #2 → oak, Upgrade pine",
  ]
}

test "pausing isn't suggested for an upgrade that it wouldn't complete" {
  expect open_upgrade(lopsided_pair()).texts(css(".remedy"))
    == ["Add a spare machine the size of oak"]
}

test "suggestions of four kinds come in order, and each alone gives its own step" {
  set_time_limit(120s)
  offers: List<(Text, Text)> = [
    ("Move web #1 from pine to elm first", "db #1 → pine"),
    ("Reopen ash", "db #1 → ash"),
    ("Add a spare machine the size of oak", "db #1 → spare-1"),
    ("Pause spare copies that have nowhere to go", "Pause db #1"),
  ]
  services = [service("db", 8, 1, copies: 2, minimum: 1), service("web", 2, 1, minimum: 1)]
  tab = open_board(cluster_of(services, [
    machine("oak", 8, 4, ["db #1"]),
    machine("pine", 8, 4, ["web #1"]),
    machine("elm", 2, 4),
    Machine { ..machine("ash", 8, 4), is_closed: true },
    machine("fir", 8, 4, ["db #2"]),
  ]))

  tab.click("oak: No plan found")
  expect tab.texts(css(".remedy")) == offers.map(it => it.0)
  (remedy, step) = each(offers)
  tab.click(remedy)
  expect tab.texts(css(".move b")) == [step]
}

// Only pine could take db #1, and only without logs #1.
fn agent_in_the_way(is_ticked: Bool) -> Cluster {
  services = [service("db", 6, 1, minimum: 1), service("logs", 3, 0.5, is_ticked: is_ticked)]
  cluster_of(services, [
    machine("oak", 8, 4, ["db #1"]),
    machine("pine", 8, 4, ["logs #1"]),
    machine("elm", 4, 4),
  ])
}

test "no suggestion moves a ticked copy, and stopping its last one is a warning" {
  tab = open_board(agent_in_the_way(false))
  tab.click("oak: No plan found")
  expect tab.texts(css(".remedy"))
    == ["Move logs #1 from pine to elm first", "Add a spare machine the size of oak"]
  tab.click("Close the plan")
  toggle_tick(tab, "logs")
  tab.click("oak: No plan found")
  expect tab.texts(css(".remedy")) == ["Add a spare machine the size of oak"]
  tab.click("pine: Nothing to move")
  expect steps(tab) == ["Stop logs #1", "Start logs #1 on pine"]
  expect tab.texts(css(".move .warning")) == ["logs is down until pine is back"]
}

test "a copy isn't moved by a suggestion or a plan from before another tab ticked it" {
  tab = open_board(agent_in_the_way(false))
  (badge, button) = each(
    ("oak: No plan found", "Move logs #1 from pine to elm first"),
    ("pine: Drains in 1 move", "Apply to board"),
  )
  tab.click(badge)
  theirs = json.encode(agent_in_the_way(true))
  store_text(tab, theirs, is_heard: false)
  tab.click(button)
  expect tab.is_visible("Another tab has changed the board, so that wasn't done.")
  expect stored_text(tab) == theirs
}
