// A plan's panel in a window with little height, such as a phone on its side.
import test_tabs { css }
import ./edits
import ./example { example_board }
import ./fixtures { replica }
import ./sight { Screen, open_screen }

with test_tabs

fn shows_heading(screen: Screen) -> Bool {
  screen.shows("#plan-title") and screen.shows("[aria-label='Close the plan']")
}

// Turns the wheel over the panel, as far as it takes to show all of a step if that can be done.
fn can_read(screen: Screen, step: Str) -> Bool {
  for _ in 0..3 {
    if screen.shows(step) { return true }
    (box, body) = (screen.tab.bounding_box(css(step)), screen.tab.bounding_box(css(".panel-body")))
    overhang = box.y + box.height - min(body.y + body.height, screen.window.height)
    screen.tab.scroll_by(css(".panel-body"), 0.0, overhang.ceil())
  }

  screen.shows(step)
}

test "in a short window, a plan's title, verdict and steps can be read, and it can be closed" {
  set_time_limit(120s)
  (width, height, has_touch) = each((683, 328, false), (667, 331, true), (640, 320, false))
  var cluster = example_board().cluster
  if each(true, false) { edits.unplace(edit cluster, replica("api #1")) }
  screen = open_screen(cluster, width, height, has_touch: has_touch)
  tab = screen.tab
  tab.click("maple: Drains in 2 moves")
  expect tab.texts(css(".panel header")) == ["Draining maple Drains in 2 moves"]
  expect shows_heading(screen) and screen.shows(".outcome")
  expect tab.texts(css(".move b"))[0] == "worker #3 → elm"
  expect can_read(screen, ".moves li:first-child")
  if has_touch { tab.tap("Close the plan") } else { tab.click("Close the plan") }
  expect not tab.is_visible("Draining maple")
}
