// Recording a round as done.
import json
import test_tabs { BrowserTab, css, open_tab, wait }
import ./cluster { Machine }
import ./example { example_board }
import ./machine_edits
import ./support/clicking { choose, choose_round, copied_runbook, open_file }
import ./support/fixtures { agent_pair, cluster_of, db_pair, machine, roomy_trio, service }
import ./support/opening { open_upgrade }
import ./support/reading {
  badges, copies_on, panel_title, round_outcomes, round_titles, steps, upgraded,
}
import ./support/storing { store_text, stored_text }

with test_tabs

fn open_example() -> BrowserTab {
  tab = open_tab("/")
  tab.click("Plan the upgrade")
  tab
}

fn from_round_2(tab: BrowserTab) -> Text {
  copied_runbook(tab).cut_text("## Round 2: alder").1 else panic("alder isn't round 2")
}

test "recording a round leaves the later ones as they were, after a reload or in a file" {
  tab = open_example()
  shown = from_round_2(tab)
  expect tab.texts(css(".record")) == ["Record cedar as done"]
  tab.click("Record cedar as done")
  expect copies_on(tab, "cedar").is_empty() and upgraded(tab) == ["cedar"]
  expect tab.count(css(".machine.closed")) == 0 and badges(tab)[0] == "Drains in 4 moves"
  expect panel_title(tab) == "Rounds found for 5 of 5 waiting machines"
  expect from_round_2(tab) == shown and tab.texts(css(".record")) == ["Record alder as done"]

  tab.reload()
  tab.click("Plan the upgrade")
  expect from_round_2(tab) == shown

  for item in ["Board", "Download as a file", "Board", "Load the example", "Replace"] {
    tab.click(item)
  }

  expect upgraded(tab).is_empty()
  open_file(tab, tab.downloads()[0].body)
  expect panel_title(tab) == "Rounds found for 5 of 5 waiting machines"
  expect from_round_2(tab) == shown
}

test "once every round is recorded, a new upgrade can be started" {
  tab = open_example()
  for name in ["cedar", "alder", "birch", "elm", "hazel", "maple"] {
    tab.click("Record {name} as done")
  }

  expect panel_title(tab) == "Every machine is upgraded" and not tab.is_visible("Copy runbook")
  expect copies_on(tab, "maple").is_empty() and copies_on(tab, "hazel") == ["gateway #1"]
  placed = tab.texts(css(".machine .tiles b"))
  tab.click("Board")
  tab.click("Start a new upgrade")
  expect upgraded(tab).is_empty() and tab.texts(css(".machine .tiles b")) == placed
  tab.click("Undo")
  expect upgraded(tab).size == 6
}

test "a round is recorded with its restarts as one change, whichever is being rehearsed" {
  tab = open_upgrade(db_pair(), may_pause: true)
  if each(none, "Round 1: oak", "Round 2: pine") is some(title) { choose_round(tab, title) }
  tab.click("Record oak as done")
  expect copies_on(tab, "oak") == ["db #1"] and copies_on(tab, "pine") == ["db #2", "web #1"]
  expect tab.count(css(".tray .tile")) == 0 and tab.is_focused(css("#plan-title"))
  expect panel_title(tab) == "Rounds found for 1 of 1 waiting machine"
  tab.click("Undo")
  expect stored_text(tab) == json.encode(db_pair()) and tab.is_disabled("Undo")
}

test "a ticked copy stops for its machine's round, and is back there once that's recorded" {
  var cluster = agent_pair()
  cluster.machines.push(machine("elm", 6, 4))
  tab = open_upgrade(cluster)
  expect round_titles(tab) == ["Round 1: pine", "Round 2: elm", "Round 3: oak"]
  expect round_outcomes(tab) == ["Nothing to move", "Empty", "Drains in 1 move"]
  choose_round(tab, "Round 1: pine")
  expect steps(tab) == ["Stop logs #2", "Upgrade pine", "Start logs #2 on pine"]
  for name in ["pine", "elm", "oak"] { tab.click("Record {name} as done") }
  expect copies_on(tab, "oak") == ["logs #1"] and copies_on(tab, "pine") == ["logs #2", "web #1"]
  expect copies_on(tab, "elm").is_empty() and tab.count(css(".tray .tile")) == 0
}

test "recording reopens the round's own machine, and no other" {
  tab = open_upgrade(roomy_trio())
  choose(tab, "elm", "Mark as upgraded")
  for name in ["pine", "elm"] { choose(tab, name, "Close to new copies") }
  for name in ["pine", "oak"] { tab.click("Record {name} as done") }
  expect tab.texts(css(".machine.closed h3")) == ["elm"] and copies_on(tab, "pine") == ["web #1"]
}

test "a round isn't recorded over a change that another tab has just made" {
  tab = open_example()
  theirs =
    json.encode(example_board().edited(it => machine_edits.set_upgraded(edit it, "maple", true)))
  store_text(tab, theirs, is_heard: false)
  tab.click("Record cedar as done")
  expect tab.is_visible("Another tab has changed the board, so that wasn't done.")
  expect stored_text(tab) == theirs and upgraded(tab) == ["maple"]
}

test "two tabs take turns at recording the same upgrade" {
  (tab, other) = (open_example(), open_example())
  tab.click("Record cedar as done")
  other.click("Record alder as done")
  expect round_titles(tab)[0] == "Round 3: birch" and round_titles(other) == round_titles(tab)
}

test "a double click records one round" {
  tab = open_example()
  tab.double_click("Record cedar as done")
  expect upgraded(tab) == ["cedar"]
}

test "on a phone, the next round is in sight once one has been recorded" {
  tab = open_example()
  tab.resize(360, 640)
  choose_round(tab, "Round 1: cedar")
  tab.click("Record cedar as done")
  wait(1s)
  next = tab.bounding_box(css(".round b", text: "Round 2: alder"))
  expect next.overlaps(tab.bounding_box(css(".panel-body")))
}

test "the keyboard alone opens the plan, rehearses a round and records it" {
  tab = open_tab("/")
  tab.press_in("Let spare copies pause", "tab")
  for key in ["enter", "tab", "tab", "enter"] { tab.press(key) }
  expect tab.is_visible("cedar would be empty")

  // Its three moves come before its button.
  for _ in 0..4 { tab.press("tab") }
  expect tab.is_focused("Record cedar as done")
  for _ in 0..2 { tab.press("enter") }
  expect upgraded(tab) == ["cedar"]
}

test "a round with a step of each kind is numbered alike in the panel and the runbook, and recorded" {
  services = [
    service("db", 8, 2),
    service("web", 2, 1, minimum: 1),
    service("logs", 3, 0.5, is_ticked: true),
  ]
  cluster = cluster_of(services, [
    Machine { ..machine("oak", 16, 8, ["db #1", "web #1", "logs #1"]), is_closed: true },
    Machine { ..machine("pine", 4, 4), is_upgraded: true },
  ])

  tab = open_upgrade(cluster, may_pause: true)
  expect round_titles(tab) == ["Round 2: oak"]
  choose_round(tab, "Round 2: oak")
  expect tab.texts(css(".moves b"))
    == ["Pause db #1", "web #1 → pine", "Stop logs #1", "Upgrade oak"]
  expect tab.texts(css(".restart b")) == ["Start db #1 on oak", "Start logs #1 on oak"]
  expect tab.attribute(css("ol:has(.restart)"), "start") == "5"
  expect tab.texts(css(".panel li:has(> * > .warning) b")) == ["Pause db #1", "Stop logs #1"]
  expect copied_runbook(tab).lines().filter(it => it.contains(" #1") or it.contains("oak")) == [
    "## Round 2: oak",
    "1. Pause db #1",
    "   - No machine can take it at this point, so stop it on oak.",
    "   - db is down until oak is back",
    "2. web #1 → pine",
    "   - Start on pine. Once it's up, stop on oak.",
    "3. Stop logs #1",
    "   - It stops with oak, and isn't moved.",
    "   - logs is down until oak is back",
    "4. Upgrade oak",
    "### Once oak is back",
    "5. Start db #1 on oak",
    "   - oak reaches 8 / 16 GiB and 2 / 8 CPU",
    "6. Start logs #1 on oak",
    "   - oak reaches 11 / 16 GiB and 2.5 / 8 CPU",
  ]

  tab.click("Record oak as done")
  expect copies_on(tab, "oak") == ["db #1", "logs #1"] and tab.count(css(".machine.closed")) == 0
}
