// Holding a copy over the tray, which is at the window's edge, where a drag scrolls things.
import test_tabs { BrowserTab, css, wait }
import ./carrying { Point, card, holds, let_go, lift, move_to }
import ./cluster { Cluster }
import ./edits
import ./example { example_board }
import ./fixtures { replica, twelve_machines }
import ./reading { copies_on }
import ./sight { open_screen }

with test_tabs

fn example() -> Cluster { example_board().cluster }

fn unplaced(tab: BrowserTab) -> List<Text> { tab.texts(css(".tray .tile b")) }

// Lifts api #1, and brings it low on the tray. Returns that point.
fn bring_low(tab: BrowserTab, by_finger: Bool = false) -> Point {
  tray = tab.bounding_box(css(".tray"))
  point = Point { x: tray.x + 200.0, y: tray.y + 52.0 }
  lift(tab, "api #1", by_finger)
  move_to(tab, point, by_finger)
  point
}

test "a copy that's held low on the tray moves neither it nor the page, and is stopped" {
  (width, height) = each((1280, 800), (1920, 1080))
  tab = open_screen(example(), width, height).tab
  frame = tab.bounding_boxes(css(".top, .tray"))
  _ = bring_low(tab)
  if each(true, false) {
    wait(1s)
    expect tab.bounding_boxes(css(".top, .tray")) == frame
  }

  let_go(tab, false)
  expect unplaced(tab) == ["api #1"]
  expect copies_on(tab, "alder") == ["postgres #1", "redis #1", "gateway #1"]
  tab.click("Undo")
  expect copies_on(tab, "alder") == ["postgres #1", "redis #1", "api #1", "gateway #1"]
  expect unplaced(tab).is_empty() and tab.is_disabled("Undo")
}

test "a copy that's held low on a filled tray is stopped, with a plan open" {
  var cluster = example()
  edits.unplace(edit cluster, replica("api #3"))
  tab = open_screen(cluster, 1280, 800).tab
  tab.click("maple: Drains in 2 moves")
  _ = bring_low(tab)
  wait(1s)
  let_go(tab, false)
  expect unplaced(tab) == ["api #1", "api #3"]
}

test "on a tablet, a phone or a narrow window, the tray stays under a copy that's held on it" {
  set_time_limit(120s)
  (width, height, by_finger, time) =
    each((1024, 768, true, 1s), (390, 844, true, 5s), (700, 800, false, 1s))
  tab = open_screen(example(), width, height, has_touch: by_finger).tab
  point = bring_low(tab, by_finger: by_finger)
  wait(time)
  expect holds(tab.bounding_box(css(".tray")), point)
  let_go(tab, by_finger)
  expect unplaced(tab) == ["api #1"]
}

test "a copy that's held just above the tray scrolls the last machine into reach" {
  screen = open_screen(twelve_machines(), 1280, 800)
  tab = screen.tab
  expect not screen.shows("[aria-label=n11] h3")
  lift(tab, "web #1", false)
  tab.point_at(css(".tray"), 200.0, -10.0)
  wait(3s)
  expect screen.shows("[aria-label=n11] h3")
  tab.point_at(card("n11"), 100.0, 30.0)
  let_go(tab, false)
  expect copies_on(tab, "n11").has("web #1")
}

test "on a phone, a copy that's held on the tray scrolls to the last machine, and no further" {
  set_time_limit(120s)
  screen = open_screen(example(), 390, 844, has_touch: true)
  tab = screen.tab
  expect not screen.shows("[aria-label=maple] h3")
  _ = bring_low(tab, by_finger: true)
  wait(5s)
  expect screen.shows("[aria-label=maple]")
  expect not screen.window.overlaps(tab.bounding_box(css(".services h2")))
  tab.finger_move(card("maple"), 100.0, 30.0)
  let_go(tab, true)
  expect copies_on(tab, "maple").has("api #1")
}

test "a copy that's held on the tray and then let go on the services stays where it was" {
  tab = open_screen(example(), 1280, 800).tab
  _ = bring_low(tab)
  wait(1s)
  tab.point_at(css(".services"), 100.0, 300.0)
  let_go(tab, false)
  expect copies_on(tab, "alder").has("api #1") and tab.is_disabled("Undo")
}
