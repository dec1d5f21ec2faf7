// Choosing a round, to see its steps and the board as it would then be.
import test_tabs { css, open_tab }
import ./support/clicking { choose, choose_round }
import ./support/fixtures { db_pair, roomy_trio }
import ./support/opening { open_upgrade }
import ./support/reading { badges, caption, copies_on, round_titles, steps, upgraded }
import ./support/storing { stored_text }

with test_tabs

test "a round shows its steps and its machine just emptied, and changes nothing" {
  tab = open_tab("/")
  before = tab.texts(css(".machine"))
  tab.click("Plan the upgrade")
  expect steps(tab).is_empty()
  choose_round(tab, "Round 2: alder")
  expect steps(tab) == [
    "postgres #1 → cedar",
    "redis #1 → cedar",
    "api #1 → maple",
    "gateway #1 → maple",
    "Upgrade alder",
  ]
  expect caption(tab) == "alder would be empty" and upgraded(tab) == ["cedar"]
  expect copies_on(tab, "alder").is_empty()
  expect copies_on(tab, "cedar") == ["postgres #1", "redis #1"]
  expect tab.count(css(".tile[data-role=stuck], .verdict[aria-expanded=true]")) == 0

  tab.click(each("Back to the board", css(".round[aria-expanded=true]")))
  expect tab.texts(css(".machine")) == before and steps(tab).is_empty()
  expect tab.is_disabled("Undo") and stored_text(tab) is none
  expect tab.is_focused("Round 2: alder Drains in 4 moves")
}

test "a round's restarts are listed after its upgrade, and its rehearsal stops before both" {
  tab = open_upgrade(db_pair(), may_pause: true)
  choose_round(tab, "Round 2: pine")
  expect steps(tab) == ["Pause db #2", "web #1 → oak", "Upgrade pine", "Start db #2 on pine"]
  expect tab.attribute(css("ol:has(.restart)"), "start") == "4"
  expect tab.texts(css(".panel ol small")) == [
    "db keeps 1 running, minimum 1",
    "oak reaches 10 / 16 GiB and 3 / 8 CPU",
    "web keeps 1 running, minimum 1",
    "pine reaches 8 / 12 GiB and 2 / 4 CPU",
    "db is back to 2 running",
  ]
  expect copies_on(tab, "oak") == ["db #1", "web #1"] and copies_on(tab, "pine").is_empty()

  // That copy is only paused, so the plan doesn't leave it in the tray.
  expect tab.has_text(css(".tray"), "db #2") and tab.count(css(".panel .alert")) == 0
}

test "a round's moves can be looked at one by one" {
  tab = open_upgrade(db_pair(), may_pause: true)
  choose_round(tab, "Round 2: pine")
  tab.press("k")
  expect caption(tab) == "Move 2 of 2: web #1 → oak"
  expect tab.texts(css("[aria-label=pine] [data-role=leaving] b")) == ["web #1"]
  tab.click(css(".move b", text: "Pause db #2"))
  expect tab.is_visible("It stops with no replacement, and starts again once pine is back.")
}

test "an empty machine's round has one step, and is rehearsed like any other" {
  tab = open_upgrade(roomy_trio())
  choose_round(tab, "Round 3: oak")
  choose_round(tab, "Round 2: pine")
  expect steps(tab) == ["Upgrade pine"] and upgraded(tab) == ["elm"]
  expect caption(tab) == "pine would be empty" and copies_on(tab, "oak") == ["web #1"]
}

test "a change to the board ends a round's rehearsal, and leaves the new rounds open" {
  (tab, other) = (open_tab("/"), open_tab("/"))
  tab.click("Plan the upgrade")
  choose_round(tab, "Round 6: maple")
  choose(other, each("maple", "elm"), "Mark as upgraded")
  expect round_titles(tab).size == 5 and steps(tab).is_empty()
  expect copies_on(tab, "maple") == ["worker #3", "api #6"]
}

test "the drain badges are hidden while a round is rehearsed, and the marks aren't" {
  tab = open_tab("/")
  tab.click("Plan the upgrade")
  tab.click("Record cedar as done")
  before = badges(tab)
  choose_round(tab, "Round 3: birch")
  expect badges(tab).is_empty() and upgraded(tab) == ["alder", "cedar"]
  expect tab.texts(css(".summary p, .notice p"))
    == ["This is a rehearsal. Your board hasn't changed."]
  tab.press("k")
  expect badges(tab).is_empty()
  tab.click(each("Back to the board", "Close the plan", css(".round[aria-expanded=true]")))
  expect badges(tab) == before and before.size == 6
}

test "after a round's rehearsal, its machine's badge opens the plan for the board as it stands" {
  tab = open_tab("/")
  tab.click("Plan the upgrade")
  choose_round(tab, "Round 2: alder")
  tab.click("Back to the board")
  tab.click("alder: No plan found")
  expect tab.is_visible("Draining alder") and copies_on(tab, "alder").size == 4
}
