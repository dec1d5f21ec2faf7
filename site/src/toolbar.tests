import test_tabs { open_tab }
import ./support/clicking { choose }
import ./support/reading { badges, copies_on }

with test_tabs

test "Undo brings back a machine with its copies, and Redo removes it again" {
  tab = open_tab("/")
  choose(tab, "maple", "Remove")
  tab.click("Undo")
  expect copies_on(tab, "maple") == ["worker #3", "api #6"] and tab.is_disabled("Undo")
  tab.click("Redo")
  tab.reload()
  expect badges(tab).size == 5
}

test "the board is replaced only after a yes" {
  tab = open_tab("/")
  for (item, answer, machines) in [
    ("Start an empty board", "Cancel", 6),
    ("Start an empty board", "Replace", 0),
    ("Load the example", "Replace", 6),
  ] {
    tab.click("Board")
    tab.click(item)
    tab.click(answer)
    expect badges(tab).size == machines
  }
}
