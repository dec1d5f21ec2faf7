import test_tabs { open_tab }
import ./support/clicking { choose }

with test_tabs

test "keys step through a rehearsal, and undo a change" {
  tab = open_tab("/")
  choose(tab, "maple", "Remove")
  tab.press("control+z")
  tab.click("maple: Drains in 2 moves")
  for key in ["j", "j", "k"] { tab.press(key) }
  expect tab.is_visible("Move 1 of 2: worker #3 → elm")
}
