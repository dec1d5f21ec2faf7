import json
import test_tabs { css, open_tab }
import ./edits
import ./example { example_board }
import ./fixtures { db_pair, lopsided_pair, replica }
import ./reading { choose_round, open_upgrade, panel_title, round_outcomes, round_titles, steps }

with test_tabs

test "each remedy gives the plan that it promises" {
  (remedy, outcome) = each(
    ("Move redis #2 from hazel to cedar first", "Drains in 4 moves"),
    ("Add a spare machine the size of alder", "Drains in 4 moves"),
    ("Pause spare copies that have nowhere to go", "Drains by pausing 1 copy"),
  )
  tab = open_tab("/")
  tab.click("alder: No plan found")
  expect tab.count(css(".remedy")) == 3
  tab.click(remedy)
  expect tab.texts(css(".outcome")) == [outcome]
}

test "a suggested move isn't made once another tab has stopped that copy, or one that it needs" {
  tab = open_tab("/")
  tab.click("alder: No plan found")
  stopped = replica(each("redis #1", "redis #2"))
  theirs = json.encode(example_board().edited(it => edits.unplace(edit it, stopped)))
  tab.store(:unsent, "drain-board", theirs, is_heard: false)
  tab.click("Move redis #2 from hazel to cedar first")
  expect tab.stored(:unsent, "drain-board") == theirs
  expect tab.is_visible("Another tab has changed the board, so that wasn't done.")
}

test "a spare machine, or pausing, gives every waiting machine a round" {
  (spare, pause) =
    ("Add a spare machine the size of oak", "Pause spare copies that have nowhere to go")
  tab = open_upgrade(db_pair())
  expect tab.texts(css(".remedy")) == [spare, pause] and tab.count(css(".record")) == 0
  if each(false, true) {
    tab.click(pause)
    expect panel_title(tab) == "Rounds found for 2 of 2 waiting machines"
    expect tab.is_checked("Let spare copies pause")
    return
  }

  tab.click(spare)
  expect round_titles(tab) == ["Round 1: spare-1", "Round 2: oak", "Round 3: pine"]
  expect round_outcomes(tab)[0] == "Empty" and tab.count(css(".remedy")) == 0
  listed = round_titles(tab).map(title => {
    choose_round(tab, title)
    steps(tab).join(", ")
  })

  expect listed == [
    "Upgrade spare-1",
    "db #1 → spare-1, web #1 → spare-1, Upgrade oak",
    "db #2 → oak, Upgrade pine",
  ]
}

test "pausing isn't suggested for an upgrade that it wouldn't complete" {
  expect open_upgrade(lopsided_pair()).texts(css(".remedy"))
    == ["Add a spare machine the size of oak"]
}
