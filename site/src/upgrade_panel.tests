import test_tabs { css, open_tab }
import ./support/clicking { choose, copied_runbook }
import ./support/fixtures { agent_pair, db_pair, lopsided_pair, roomy_pair, roomy_trio }
import ./support/opening { open_board, open_upgrade }
import ./support/reading { badges, panel_title, round_outcomes, round_titles }

with test_tabs

test "the example has a round for each machine, with the words that its badge would then have" {
  tab = open_tab("/")
  if each(false, true) { tab.click("Let spare copies pause") }
  tab.click("Plan the upgrade")
  expect panel_title(tab) == "Rounds found for 6 of 6 waiting machines"
  expect round_titles(tab) == [
    "Round 1: cedar", "Round 2: alder", "Round 3: birch", "Round 4: elm", "Round 5: hazel",
    "Round 6: maple",
  ]
  expect round_outcomes(tab) == [3, 4, 3, 5, 4, 4].map(moves => "Drains in {moves} moves")
  expect not tab.has_text(css(".panel"), "No plan found") and tab.count(css(".panel .alert")) == 0
}

test "with no rounds there's no runbook, and the panel follows the switch" {
  tab = open_upgrade(db_pair())
  expect panel_title(tab) == "Rounds found for 0 of 2 waiting machines"
  expect tab.texts(css(".panel h3")) == ["What would give a plan", "No plan found"]
  expect tab.texts(css(".left-over h4, .left-over .stuck b")) == ["oak", "db #1", "pine", "db #2"]
  expect tab.has_text(css(".panel"), "A plan may still exist.")
  expect not tab.is_visible("Copy runbook")
  tab.click("Let spare copies pause")
  expect round_titles(tab).size == 2 and tab.is_visible("Copy runbook")
}

test "the suggestions come above the stuck machines" {
  tab = open_upgrade(agent_pair(is_ticked: false))
  expect tab.texts(css(".remedy, .left-over h4")) == [
    "Add a spare machine the size of oak",
    "Pause spare copies that have nowhere to go",
    "oak",
    "pine",
  ]
}

test "a stuck copy is explained as things stand after the last round" {
  tab = open_board(lopsided_pair())
  tab.click("oak: No plan found")
  expect tab.texts(css(".refusals > *")) == ["pine", "6 GiB short"]
  tab.click("Plan the upgrade")
  expect tab.texts(css(".left-over h4, .left-over .stuck b")) == ["oak", "db #1"]
  expect tab.texts(css(".refusals > *")) == ["pine", "4 GiB short"]
  expect copied_runbook(tab) == """
    # Upgrade plan

    Rounds found for 1 of 2 waiting machines

    ## Round 1: pine

    1. web #1 → oak
       - Start on oak. Once it's up, stop on pine.
       - oak reaches 14 / 16 GiB and 3 / 8 CPU
       - web keeps 1 running, minimum 1
    2. Upgrade pine
       - Close it, upgrade it and reopen it.

    ## No plan found

    - oak: db #1 got stuck

    A plan may still exist.
    """
}

test "a service that's below its minimum keeps its machine from having a round" {
  var short = roomy_pair()
  short.services["web"].copies = 3
  short.services["web"].minimum = 2
  tab = open_upgrade(short)
  expect round_titles(tab) == ["Round 1: pine"]
  expect tab.texts(css(".panel .alert")) == ["This plan leaves 2 copies in the tray."]
  expect tab.texts(css(".stuck p"))
    == ["This copy can't be stopped: web has only 1 running, and its minimum is 2."]
}

test "the panel and the runbook warn of a copy that a badge's plan left in the tray" {
  tab = open_board(db_pair(), may_pause: true)
  tab.click("pine: Drains by pausing 1 copy")
  tab.click("Apply to board")
  tab.click("Plan the upgrade")
  expect tab.texts(css(".panel .alert")) == ["This plan leaves 1 copy in the tray."]
  expect round_titles(tab) == ["Round 1: pine", "Round 2: oak"]
  expect round_outcomes(tab) == ["Empty", "Drains in 2 moves"]
  lines = copied_runbook(tab).lines().filter(it => not it.is_empty() and not it.starts_with(" "))
  expect lines.join("\n") == """
    # Upgrade plan
    Rounds found for 2 of 2 waiting machines
    This plan leaves 1 copy in the tray.
    ## Round 1: pine
    1. Upgrade pine
    ## Round 2: oak
    1. db #1 → pine
    2. web #1 → pine
    3. Upgrade oak
    """
}

test "the rounds follow the marks, and count on a closed machine once its round has reopened it" {
  tab = open_upgrade(roomy_trio())
  expect round_titles(tab) == ["Round 1: elm", "Round 2: pine", "Round 3: oak"]
  choose(tab, "elm", "Mark as upgraded")
  for name in ["pine", "elm"] { choose(tab, name, "Close to new copies") }
  expect badges(tab)[0] == "No plan found"
  expect round_titles(tab) == ["Round 2: pine", "Round 3: oak"]
  expect copied_runbook(tab).contains("## Round 3: oak\n\n1. web #1 → pine\n")
  for name in ["pine", "oak"] { choose(tab, name, "Mark as upgraded") }
  expect panel_title(tab) == "Every machine is upgraded" and not tab.is_visible("Copy runbook")
}

test "a board with no machines has no upgrade to plan" {
  tab = open_tab("/")
  tab.click("Plan the upgrade")
  tab.click("start your own board")
  expect not tab.is_visible("Plan the upgrade") and panel_title(tab) == "Services"
  tab.click("Undo")
  expect tab.is_visible("Plan the upgrade") and panel_title(tab) == "Services"
}

test "the panel takes the focus, and gives it back to its button" {
  tab = open_tab("/")
  tab.press_in("Plan the upgrade", "enter")
  expect tab.is_focused(css("#plan-title"))
  for key in ["tab", "enter"] { tab.press(key) }
  expect tab.is_focused("Plan the upgrade") and panel_title(tab) == "Services"
}
