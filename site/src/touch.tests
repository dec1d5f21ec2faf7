// Moves copies with a finger, on a phone's screen.
import test_tabs { BrowserTab, css, wait }
import ./support/carrying { drag, heading, let_go, lift, tile }
import ./support/reading { copies_in_tray, copies_on }
import ./support/sight { open_first_screen }
import ./support/storing { stored_text }

with test_tabs

fn open_phone() -> BrowserTab { open_first_screen(360, 740, has_touch: true).tab }

test "a finger drags a copy to another machine" {
  tab = open_phone()
  lift(tab, "gateway #1", by_finger: true)
  expect tab.texts(css(".welcome"))[..2] == ["fits here", "clashes with gateway #2"]
  tab.finger_move(heading("birch"), 10.0, 8.0)
  let_go(tab, by_finger: true)
  expect copies_on(tab, "alder") == ["postgres #1", "redis #1", "api #1"]
  expect copies_on(tab, "birch").has("gateway #1") and tab.count(css(".welcome")) == 0
}

test "a finger's drop that breaks a rule is refused" {
  tab = open_phone()
  drag(tab, "postgres #1", heading("birch"), by_finger: true)
  expect tab.has_text(css(".toast"), "must stay apart, but would share birch.")
  expect stored_text(tab) is none
}

test "a finger drags a copy to the tray, and out again" {
  tab = open_phone()
  drag(tab, "api #1", heading("Not placed"), by_finger: true)
  expect copies_in_tray(tab) == ["api #1"]
  drag(tab, "gateway #1", heading("Not placed"), by_finger: true)
  expect copies_in_tray(tab) == ["api #1", "gateway #1"]
  drag(tab, "api #1", heading("birch"), by_finger: true)
  expect copies_on(tab, "birch").has("api #1") and copies_in_tray(tab) == ["gateway #1"]
}

test "no part of the tray lets a drop through to a machine that's hidden behind it" {
  set_time_limit(120s)
  (width, height) = each((1280, 630), (360, 740))
  tab = open_first_screen(width, height, has_touch: true).tab

  // The first drop is on an empty tray, and the others on a filled one, which is laid out another
  // way.
  var dropped = 0
  for (label, across) in [
    ("gateway #1", 0.98), ("api #1", 0.9), ("redis #1", 0.5), ("postgres #1", 0.02),
  ] {
    tray = tab.bounding_box(css(".tray"))
    drag(tab, label, css(".tray"), tray.width * across, 3.0, by_finger: true)
    dropped += 1
    expect tab.count(css(".tray .tile")) == dropped
  }
}

test "a swipe across a copy scrolls the page, and moves nothing" {
  tab = open_phone()
  top = tab.bounding_box(heading("alder")).y
  tab.finger_down(tile("api #1"), 10.0, 8.0)
  tab.finger_move(tile("api #1"), 10.0, -200.0)
  tab.finger_up()
  wait(1s)
  expect tab.bounding_box(heading("alder")).y < top - 100.0
  expect stored_text(tab) is none
}

test "a touch that's interrupted puts the copy back" {
  tab = open_phone()
  lift(tab, "gateway #1", by_finger: true)
  tab.finger_move(heading("birch"), 10.0, 8.0)
  expect tab.count(css(".welcome")) == 5
  tab.cancel_touch()
  wait(1s)
  expect copies_on(tab, "alder").has("gateway #1") and tab.count(css(".welcome")) == 0
  expect stored_text(tab) is none
}

test "a copy that's let go anywhere off the board stays where it was, and can then be moved" {
  set_time_limit(120s)
  tab = open_first_screen(each(360, 1280), 740, has_touch: true).tab
  tab.click("alder: No plan found")
  (part, across) = each((".top", 0.05), (".top", 0.5), (".panel", 0.5))
  box = tab.bounding_box(css(part))
  drag(tab, "api #1", css(part), box.width * across, box.height * 0.3, by_finger: true)
  expect stored_text(tab) is none and tab.count(css(".welcome")) == 0

  tab.press_in("Move api #1", "space")
  for key in ["down", "space"] { tab.press(key) }
  expect copies_on(tab, "birch").has("api #1")
}
