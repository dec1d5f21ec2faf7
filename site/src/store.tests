// A tab that's frozen, or in the back/forward cache, doesn't hear what other tabs save.
import json
import test_tabs { open_tab }
import ./fixtures { cluster_of, machine }
import ./reading { badges, choose }

with test_tabs

test "Undo doesn't erase a board that this tab hasn't heard of" {
  tab = open_tab("/")
  choose(tab, "maple", "Remove")
  theirs = json.encode(cluster_of([], [machine("oak", 8, 4)]))
  tab.store(:local, "drain-board", theirs, is_heard: false)
  tab.click("Undo")
  expect tab.stored(:local, "drain-board") == theirs
  expect badges(tab) == ["Empty"] and tab.is_disabled("Undo") and tab.is_disabled("Redo")
}
