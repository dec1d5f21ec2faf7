import test_tabs { open_tab, role, wait }
import ./support/reading { badges }

with test_tabs

test "a plan that pauses a copy is offered only once that's allowed, and says so" {
  tab = open_tab("/")
  tab.click("Let spare copies pause")
  expect tab.is_visible("Plans found for 6 of 6 machines")
  expect badges(tab)[1..3] == ["Drains by pausing 1 copy", "Drains in 3 moves"]
}

test "the keyboard can find out what the pause switch allows" {
  tab = open_tab("/")
  tab.press_in("start your own board", "tab")
  wait(1s)
  expect tab.is_focused("Let spare copies pause")
  expect tab.texts(role(:tooltip))
    == ["A copy with nowhere to go may be stopped, if its service stays at its minimum or above."]
}
