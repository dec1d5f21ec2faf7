// Moves copies with a finger, on a phone's screen.
import test_tabs { BrowserTab, css, open_blank_tab, wait }
import ./support/reading { copies_in_tray, copies_on }
import ./support/storing { stored_text }

with test_tabs

fn open_phone() -> BrowserTab {
  tab = open_blank_tab()
  tab.add_touch_screen()
  tab.resize(360, 740)
  tab.visit("/")
  tab
}

fn tile(label: Str) -> Text { css(".tile b", text: label) }

fn heading(list: Str) -> Text { css("[aria-label='{list}'] h3") }

// A finger lifts a copy by resting on it.
fn lift(tab: BrowserTab, label: Str) {
  tab.finger_down(tile(label), 10.0, 8.0)
  wait(1s)
}

fn drop_on(tab: BrowserTab, list: Str) {
  tab.finger_move(heading(list), 10.0, 8.0)
  tab.finger_up()
  wait(1s)
}

test "a finger drags a copy to another machine" {
  tab = open_phone()
  lift(tab, "gateway #1")
  expect tab.texts(css(".welcome"))[..2] == ["fits here", "clashes with gateway #2"]
  drop_on(tab, "birch")
  expect copies_on(tab, "alder") == ["postgres #1", "redis #1", "api #1"]
  expect copies_on(tab, "birch").has("gateway #1") and tab.count(css(".welcome")) == 0
}

test "a finger's drop that breaks a rule is refused" {
  tab = open_phone()
  lift(tab, "postgres #1")
  drop_on(tab, "birch")
  expect tab.has_text(css(".toast"), "must stay apart, but would share birch.")
  expect stored_text(tab) is none
}

test "a finger drags a copy to the tray, and out again" {
  tab = open_phone()
  lift(tab, "api #1")
  drop_on(tab, "Not placed")
  expect copies_in_tray(tab) == ["api #1"]
  lift(tab, "gateway #1")
  drop_on(tab, "Not placed")
  expect copies_in_tray(tab) == ["api #1", "gateway #1"]
  lift(tab, "api #1")
  drop_on(tab, "birch")
  expect copies_on(tab, "birch").has("api #1") and copies_in_tray(tab) == ["gateway #1"]
}

test "no part of the tray lets a drop through to a machine that's hidden behind it" {
  set_time_limit(120s)
  tab = open_phone()
  (width, height) = each((1280, 630), (360, 740))
  tab.resize(width, height)

  // The first drop is on an empty tray, and the others on a filled one, which is laid out another
  // way.
  var dropped = 0
  for (label, across) in [
    ("gateway #1", 0.98), ("api #1", 0.9), ("redis #1", 0.5), ("postgres #1", 0.02),
  ] {
    tray = tab.bounding_box(css(".tray"))
    lift(tab, label)
    tab.finger_move(css(".tray"), tray.width * across, 3.0)
    tab.finger_up()
    wait(1s)
    dropped += 1
    expect tab.count(css(".tray .tile")) == dropped
  }
}

test "a swipe across a copy scrolls the page, and moves nothing" {
  tab = open_phone()
  top = tab.bounding_box(heading("alder")).y
  tab.finger_down(tile("api #1"), 10.0, 8.0)
  tab.finger_move(tile("api #1"), 10.0, -200.0)
  tab.finger_up()
  wait(1s)
  expect tab.bounding_box(heading("alder")).y < top - 100.0
  expect stored_text(tab) is none
}

test "a touch that's interrupted puts the copy back" {
  tab = open_phone()
  lift(tab, "gateway #1")
  tab.finger_move(heading("birch"), 10.0, 8.0)
  expect tab.count(css(".welcome")) == 5
  tab.cancel_touch()
  wait(1s)
  expect copies_on(tab, "alder").has("gateway #1") and tab.count(css(".welcome")) == 0
  expect stored_text(tab) is none
}

test "a copy that's let go anywhere off the board stays where it was, and can then be moved" {
  set_time_limit(120s)
  tab = open_phone()
  tab.resize(each(360, 1280), 740)
  tab.click("alder: No plan found")
  (part, across) = each((".top", 0.05), (".top", 0.5), (".panel", 0.5))
  box = tab.bounding_box(css(part))
  lift(tab, "api #1")
  tab.finger_move(css(part), box.width * across, box.height * 0.3)
  tab.finger_up()
  wait(1s)
  expect stored_text(tab) is none and tab.count(css(".welcome")) == 0

  tab.press_in("Move api #1", "space")
  for key in ["down", "space"] { tab.press(key) }
  expect copies_on(tab, "birch").has("api #1")
}
