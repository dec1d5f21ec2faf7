// When the page calls a machine ready for its upgrade.
import test_tabs { css }
import ./fixtures { roomy_pair }
import ./reading { badges, open_board }

with test_tabs

test "an empty machine is called ready only while it's closed" {
  caution = "Nothing runs on pine, but other plans may count on it. Close it before its upgrade."
  tab = open_board(roomy_pair())
  tab.click("pine: Empty")
  expect not tab.has_text(css("body"), "ready for its upgrade")
  expect tab.is_visible(caution) and badges(tab) == ["Drains in 1 move", "Empty"]

  tab.click("Close pine")
  expect tab.is_visible("Nothing runs on pine, so it's ready for its upgrade.")
  expect not tab.is_visible(caution) and badges(tab) == ["No plan found", "Empty"]
  expect tab.is_focused("Reopen pine")

  tab.click(each("Undo", "Reopen pine"))
  expect not tab.has_text(css("body"), "ready for its upgrade")
  expect tab.is_visible(caution) and badges(tab) == ["Drains in 1 move", "Empty"]
}
