import test_tabs { css, open_tab }
import ./support/clicking { choose }
import ./support/reading { badges, copies_on }

with test_tabs

test "Undo brings back a machine with its copies, and Redo removes it again" {
  tab = open_tab("/")
  choose(tab, "maple", "Remove")
  tab.click("Undo")
  expect copies_on(tab, "maple") == ["worker #3", "api #6"] and tab.is_disabled("Undo")
  tab.click("Redo")
  tab.reload()
  expect badges(tab).size == 5
}

test "a form that changes nothing adds no step" {
  tab = open_tab("/")
  choose(tab, "maple", "Edit…")
  tab.click("Save")
  expect tab.is_disabled("Undo")
}

test "two tabs' changes both last, and Undo can't erase the other's" {
  (tab, other) = (open_tab("/"), open_tab("/"))
  choose(tab, "maple", "Remove")
  choose(other, "elm", "Remove")
  expect badges(tab).size == 4 and tab.is_disabled("Undo")
}

test "keys step through a rehearsal, and undo a change" {
  tab = open_tab("/")
  choose(tab, "maple", "Remove")
  tab.press("control+z")
  tab.click("maple: Drains in 2 moves")
  for key in ["j", "j", "k"] { tab.press(key) }
  expect tab.is_visible("Move 1 of 2: worker #3 → elm")
}

test "the board is replaced only after a yes" {
  tab = open_tab("/")
  for (item, answer, machines) in [
    ("Start an empty board", "Cancel", 6),
    ("Start an empty board", "Replace", 0),
    ("Load the example", "Replace", 6),
  ] {
    tab.click("Board")
    tab.click(item)
    tab.click(answer)
    expect badges(tab).size == machines
  }
}

test "the help says that the method can miss a plan" {
  tab = open_tab("/")
  tab.click("Board")
  tab.click("How it works")
  expect tab.has_text(css("dialog"), "it can miss a plan that exists")
}
