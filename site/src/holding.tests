// Holding a copy over the tray, which is at the window's edge, where a drag scrolls things.
import random
import test_tabs { BrowserTab, css, wait }
import ./cluster { Cluster, Service }
import ./example { example_board }
import ./placing
import ./support/carrying { Point, card, copies_in_sight, holds, let_go, lift, move_to, tile }
import ./support/fixtures { cluster_of, machine, replica, service, twelve_machines }
import ./support/reading { copies_in_tray, copies_on }
import ./support/sight { Screen, open_first_screen, open_screen }
import ./support/storing { store_board }

with test_tabs

// Lifts api #1, and brings it low on the tray. Returns that point.
fn bring_low(tab: BrowserTab, by_finger: Bool = false) -> Point {
  tray = tab.bounding_box(css(".tray"))
  point = Point { x: tray.x + 200.0, y: tray.y + 52.0 }
  lift(tab, "api #1", by_finger: by_finger)
  move_to(tab, point, by_finger: by_finger)
  point
}

test "a copy that's held low on the tray moves neither it nor the page, and is stopped" {
  (width, height) = each((1280, 800), (1920, 1080))
  tab = open_first_screen(width, height).tab
  frame = tab.bounding_boxes(css(".top, .tray"))
  _ = bring_low(tab)
  if each(true, false) {
    wait(1s)
    expect tab.bounding_boxes(css(".top, .tray")) == frame
  }

  let_go(tab)
  expect copies_in_tray(tab) == ["api #1"]
  expect copies_on(tab, "alder") == ["postgres #1", "redis #1", "gateway #1"]
  tab.click("Undo")
  expect copies_on(tab, "alder") == ["postgres #1", "redis #1", "api #1", "gateway #1"]
  expect copies_in_tray(tab).is_empty() and tab.is_disabled("Undo")
}

test "a copy that's held low on a filled tray is stopped, with a plan open" {
  var cluster = example_board().cluster
  placing.unplace(edit cluster, replica("api #3"))
  tab = open_screen(cluster, 1280, 800).tab
  tab.click("maple: Drains in 2 moves")
  _ = bring_low(tab)
  wait(1s)
  let_go(tab)
  expect copies_in_tray(tab) == ["api #1", "api #3"]
}

test "on a tablet, a phone or a narrow window, the tray stays under a copy that's held on it" {
  set_time_limit(120s)
  (width, height, by_finger, time) =
    each((1024, 768, true, 1s), (390, 844, true, 5s), (700, 800, false, 1s))
  tab = open_first_screen(width, height, has_touch: by_finger).tab
  point = bring_low(tab, by_finger: by_finger)
  wait(time)
  expect holds(tab.bounding_box(css(".tray")), point)
  let_go(tab, by_finger: by_finger)
  expect copies_in_tray(tab) == ["api #1"]
}

test "a copy that's held just above the tray scrolls the last machine into reach" {
  screen = open_screen(twelve_machines(), 1280, 800)
  tab = screen.tab
  expect not screen.shows("[aria-label=n11] h3")
  lift(tab, "web #1")
  tab.point_at(css(".tray"), 200.0, -10.0)
  wait(3s)
  expect screen.shows("[aria-label=n11] h3")
  tab.point_at(card("n11"), 100.0, 30.0)
  let_go(tab)
  expect copies_on(tab, "n11").has("web #1")
}

test "on a phone, a copy that's held on the tray scrolls to the last machine, and no further" {
  set_time_limit(120s)
  screen = open_first_screen(390, 844, has_touch: true)
  tab = screen.tab
  expect not screen.shows("[aria-label=maple] h3")
  _ = bring_low(tab, by_finger: true)
  wait(5s)
  expect screen.shows("[aria-label=maple]")
  expect not screen.window.overlaps(tab.bounding_box(css(".services h2")))
  tab.finger_move(card("maple"), 100.0, 30.0)
  let_go(tab, by_finger: true)
  expect copies_on(tab, "maple").has("api #1")
}

test "a copy that's held on the tray and then let go on the services stays where it was" {
  tab = open_first_screen(1280, 800).tab
  _ = bring_low(tab)
  wait(1s)
  tab.point_at(css(".services"), 100.0, 300.0)
  let_go(tab)
  expect copies_on(tab, "alder").has("api #1") and tab.is_disabled("Undo")
}

// These make the list of services longer than a window.
fn idle_services() -> List<(Text, Service)> {
  List.filled_by(14, i => service("s{i}", 1, 1, copies: 0))
}

test "a tray that follows the machines doesn't dodge a copy whose card loses a row without it" {
  set_time_limit(120s)
  by_finger = each(true, false)
  oak = machine("oak", 8, 8, ["api #1", "api #2", "api #3"])
  cluster = cluster_of([service("api", 1, 1, copies: 3)] + idle_services(), [oak])
  tab = open_screen(cluster, 390, 844, has_touch: by_finger).tab

  // A browser scrolls to make up for a lost row, if what's below it is near the window's top.
  if each(false, true) {
    tab.scroll_by(css(".scroller"), 0.0, tab.bounding_box(tile("api #3")).y - 20.0)
  }

  tray = tab.bounding_box(css(".tray"))
  lift(tab, "api #3", by_finger: by_finger)
  for down in [-8.0, 30.0] {
    move_to(tab, Point { x: 200.0, y: tray.y + down }, by_finger: by_finger)
    wait(200ms)
    expect tab.bounding_box(css(".tray")) == tray
  }

  let_go(tab, by_finger: by_finger)
  expect copies_in_tray(tab) == ["api #3"]
}

test "a tray at the top of the window stays under a copy, while the machines scroll back into reach" {
  set_time_limit(120s)
  var cluster = example_board().cluster
  placing.unplace(edit cluster, replica("api #1"))
  screen = open_screen(cluster, 640, 320)
  tab = screen.tab
  tab.scroll_by(css(".scroller"), 0.0, 9000.0)
  tab.scroll_by(css(".services"), 0.0, tab.bounding_box(css(".tray")).y)
  tray = tab.bounding_box(css(".tray"))
  expect tray.y.abs() < 1.0
  lift(tab, "api #1")
  tab.point_at(css(".tray"), 200.0, 5.0)
  wait(3s)
  expect tab.bounding_box(css(".tray")) == tray and tab.bounding_box(css(".top")).y == 0.0

  // Once the copy has left it, the tray goes back to the bottom, where it scrolls the other way.
  point = Point { x: 200.0, y: 315.0 }
  move_to(tab, point)
  wait(3s)
  expect holds(tab.bounding_box(css(".tray")), point)
  tab.point_at(css("[aria-label=maple] .welcome"), 100.0, 10.0)
  let_go(tab)
  expect copies_on(tab, "maple").has("api #1")
}

test "Escape frees a tray that a copy was held on, and the page scrolls to the services again" {
  screen = open_first_screen(700, 800)
  tab = screen.tab
  _ = bring_low(tab)
  wait(1s)
  tab.press("escape")
  let_go(tab)
  tab.scroll_by(css(".scroller"), 0.0, 9000.0)
  expect tab.is_disabled("Undo") and screen.shows(".services li:last-child")
}

// The tray is empty, has a few copies or overflows. Either the machines or the services may be
// shorter than the window, and a card may lose a row when a copy leaves it.
fn drawn_board(edit dice: random.Rng) -> Cluster {
  var machines = List.filled_by(1 + dice.below(4), i => machine("m{i}", 64, 64)), placed = 0
  for edit it in machines {
    for _ in 0..=dice.below(5) {
      placed += 1
      it.replicas.push(replica("web #{placed}"))
    }
  }

  others = if dice.below(2) == 0 { [] } else { idle_services() }
  copies = placed + [0, 0, 2, 4, 30][dice.below(5)]
  cluster_of([service("web", 1, 1, copies: copies)] + others, machines)
}

// Half of these are within a few pixels of an end.
fn draw_between(low: F64, high: F64, edit dice: random.Rng) -> F64 {
  match dice.below(4) {
    0 => low + 1.0 + dice.float() * 5.0
    1 => high - 1.0 - dice.float() * 5.0
    else => low + 1.0 + dice.float() * (high - low - 2.0)
  }
}

// Scrolls to somewhere that shows both a copy and some of the tray, and returns that copy.
fn draw_view(screen: Screen, edit dice: random.Rng) -> Text {
  tab = screen.tab
  loop {
    tab.scroll_by(css(".scroller"), 0.0, F64(dice.below(1000) - 400))
    labels = copies_in_sight(tab, screen.window)
    has_tray = tab.bounding_box(css(".tray")).y < screen.window.height - 10.0
    if has_tray and not labels.is_empty() { return labels[dice.below(labels.size)] }
  }
}

test "on drawn boards, any part of the tray stays under a copy that's held there, and then has it" {
  set_time_limit(180s)
  (width, height, by_finger) = each(
    (1280, 800, false),
    (1024, 768, true),
    (700, 800, false),
    (390, 844, true),
    (640, 320, true),
    (900, 340, false),
  )
  var dice = random.new(width)
  screen = open_first_screen(width, height, has_touch: by_finger)
  tab = screen.tab
  tab.set_frame_rate(10)
  for trial in 0..8 {
    store_board(tab, drawn_board(edit dice))
    if trial == 5 { tab.click(css("#badge-0")) }
    label = draw_view(screen, edit dice)
    lift(tab, label, by_finger: by_finger)
    tray = tab.bounding_box(css(".tray"))
    point = Point {
      x: draw_between(tray.x, tray.x + tray.width, edit dice),
      y: draw_between(tray.y, min(tray.y + tray.height, F64(height)), edit dice),
    }

    move_to(tab, point, by_finger: by_finger)
    for _ in 0..dice.below(5) {
      wait(500ms)
      expect holds(tab.bounding_box(css(".tray")), point)
      expect holds(tab.bounding_box(css(".lifted")), point)
    }

    let_go(tab, by_finger: by_finger)
    expect copies_in_tray(tab).has(label)
  }
}

test "on a phone, a copy that's held near the top scrolls back to the first machine" {
  set_time_limit(120s)
  screen = open_first_screen(390, 844, has_touch: true)
  tab = screen.tab
  tab.scroll_by(css(".scroller"), 0.0, tab.bounding_box(card("maple")).y - 300.0)
  expect screen.shows("[aria-label=maple]") and not screen.shows("[aria-label=alder] h3")
  lift(tab, "api #6", by_finger: true)
  move_to(tab, Point { x: 200.0, y: 10.0 }, by_finger: true)
  wait(6s)
  expect screen.shows("[aria-label=alder]")
  tab.finger_move(card("alder"), 100.0, 30.0)
  let_go(tab, by_finger: true)
  expect copies_on(tab, "alder").has("api #6") and copies_in_tray(tab).is_empty()
}
