import test_tabs { open_tab }
import ./support/clicking { choose }
import ./support/reading { badges, meters }

with test_tabs

test "a machine's twin has its size, and none of its copies" {
  tab = open_tab("/")
  for _ in 0..2 { choose(tab, "birch", "Add another of this size") }
  expect meters(tab, "spare-2") == ["0 / 48 GiB", "0 / 12 CPU"]
}

test "removing a machine closes its plan" {
  tab = open_tab("/")
  tab.click("maple: Drains in 2 moves")
  expect tab.is_visible("Draining maple")
  choose(tab, "maple", "Remove")
  expect badges(tab).size == 5 and not tab.is_visible("Draining maple")
}
