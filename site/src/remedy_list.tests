import json
import test_tabs { css, open_tab }
import ./edits
import ./example { example_board }
import ./fixtures { replica }

with test_tabs

test "each remedy gives the plan that it promises" {
  (remedy, outcome) = each(
    ("Move redis #2 from hazel to cedar first", "Drains in 4 moves"),
    ("Add a spare machine the size of alder", "Drains in 4 moves"),
    ("Pause spare copies that have nowhere to go", "Drains by pausing 1 copy"),
  )
  tab = open_tab("/")
  tab.click("alder: No plan found")
  expect tab.count(css(".remedy")) == 3
  tab.click(remedy)
  expect tab.texts(css(".outcome")) == [outcome]
}

test "a suggested move isn't made once another tab has stopped that copy, or one that it needs" {
  tab = open_tab("/")
  tab.click("alder: No plan found")
  stopped = replica(each("redis #1", "redis #2"))
  theirs = json.encode(example_board().edited(it => edits.unplace(edit it, stopped)))
  tab.store(:unsent, "drain-board", theirs, is_heard: false)
  tab.click("Move redis #2 from hazel to cedar first")
  expect tab.stored(:unsent, "drain-board") == theirs
  expect tab.is_visible("Another tab has changed the board, so that wasn't done.")
}
