// Ways for page tests to carry a copy to a point of the window, by mouse or by finger.
import test_tabs { BoundingBox, BrowserTab, css, wait }

pub data Point { x: F64, y: F64 }

pub fn holds(box: BoundingBox, point: Point) -> Bool {
  box.x <= point.x < box.x + box.width and box.y <= point.y < box.y + box.height
}

pub fn card(name: Str) -> Text { css(".machine[aria-label='{name}']") }

// The heading of a machine's card, or of the tray, which is "Not placed".
pub fn heading(place: Str) -> Text { css("[aria-label='{place}'] h3") }

pub fn tile(label: Str) -> Text { css("main .tile b", text: label) }

// The copies on machines that can be lifted without scrolling.
pub fn copies_in_sight(tab: BrowserTab, window: BoundingBox) -> List<Text> {
  labels = tab.texts(css(".machine .tile b"))
  boxes = tab.bounding_boxes(css(".machine .tile b"))
  (scroller, tray) = (tab.bounding_box(css(".scroller")), tab.bounding_box(css(".tray")))
  var found = List<Text>()
  for at, box in boxes {
    point = Point { x: box.x + 10.0, y: box.y + 8.0 }
    is_clear = holds(scroller, point) and point.y + 20.0 < tray.y
    if holds(window, point) and is_clear { found.push(labels[at]) }
  }

  found
}

// A finger lifts a copy by resting on it, but a mouse has yet to move.
fn press(tab: BrowserTab, label: Str, by_finger: Bool) {
  if by_finger {
    tab.finger_down(tile(label), 20.0, 8.0)
    wait(600ms)
  } else {
    tab.point_at(tile(label), 20.0, 8.0)
    tab.pointer_down()
  }
}

pub fn lift(tab: BrowserTab, label: Str, by_finger: Bool = false) {
  press(tab, label, by_finger)
  if not by_finger { tab.point_at(tile(label), 40.0, 8.0) }
}

fn move_within(tab: BrowserTab, target: Str, x: F64, y: F64, by_finger: Bool) {
  if by_finger { tab.finger_move(target, x, y) } else { tab.point_at(target, x, y) }
}

pub fn move_to(tab: BrowserTab, point: Point, by_finger: Bool = false) {
  origin = tab.bounding_box(css(".app"))
  move_within(tab, css(".app"), point.x - origin.x, point.y - origin.y, by_finger)
}

pub fn let_go(tab: BrowserTab, by_finger: Bool = false) {
  if by_finger { tab.finger_up() } else { tab.pointer_up() }
  wait(400ms)
}

// Takes a copy straight to a point, measured from the target's corner, and lets go at once.
pub fn drag(
  tab: BrowserTab,
  label: Str,
  target: Str,
  x: F64 = 10.0,
  y: F64 = 8.0,
  by_finger: Bool = false,
) {
  press(tab, label, by_finger)
  move_within(tab, target, x, y, by_finger)
  let_go(tab, by_finger: by_finger)
}
