// Where a dragged copy ends up, going by what's under the pointer when it's let go.
import random
import test_tabs { BoundingBox, BrowserTab, css, open_tab, wait }
import ./cluster { Cluster, Machine }
import ./support/carrying {
  Point, card, copies_in_sight, drag, heading, holds, let_go, lift, move_to,
}
import ./support/fixtures { agent_pair, cloud_name, cluster_of, machine, replica, service }
import ./support/opening { open_board }
import ./support/reading { copies_in_tray, copies_on }
import ./support/sight { Screen, open_first_screen }
import ./support/storing { store_board, stored_text }

with test_tabs

test "a copy that's let go on a long name goes to that machine" {
  (height, down) = each((900, 16.0), (560, 36.0))
  var machines =
    List.filled_by(6, i => Machine { ..machine(cloud_name(i), 8, 8), is_upgraded: true })
  machines[0].replicas = [replica("web #1")]
  tab = open_board(cluster_of([service("web", 1, 1, minimum: 1)], machines))
  tab.resize(1280, height)
  drag(tab, "web #1", card(cloud_name(4)), 100.0, down)
  expect copies_on(tab, cloud_name(4)) == ["web #1"]
}

test "a copy that's let go in the blank space above the tray stays where it was" {
  tab = open_board(agent_pair())
  drag(tab, "web #1", css(".tray"), 400.0, -120.0)
  expect copies_on(tab, "oak") == ["logs #1", "web #1"] and tab.is_disabled("Undo")
}

test "a copy that's let go on the heading stays where it was" {
  tab = open_tab("/")
  tab.resize(1920, 1080)
  drag(tab, "api #1", css(".top"), 700.0, tab.bounding_box(css(".top")).height + 25.0)
  expect copies_on(tab, "alder") == ["postgres #1", "redis #1", "api #1", "gateway #1"]
  expect tab.is_disabled("Undo")
}

test "a tray whose row is full doesn't grow to take a copy that's let go just above it" {
  services = [service("web", 1, 1, copies: 5)]
  tab = open_board(cluster_of(services, [machine("oak", 8, 8, ["web #1"])]))
  height = tab.bounding_box(css(".tray")).height
  drag(tab, "web #1", css(".tray"), 400.0, -10.0)
  expect copies_on(tab, "oak") == ["web #1"] and tab.is_disabled("Undo")

  drag(tab, "web #1", css(".tray"), 400.0, 10.0)
  expect copies_on(tab, "oak").is_empty() and tab.bounding_box(css(".tray")).height > height + 20.0
}

// The cards have names of up to five lines. Every copy fits on each, so no drop is refused.
fn roomy_board(edit dice: random.Rng) -> Cluster {
  var machines = List.filled_by(2 + dice.below(7), i => Machine {
    ..machine("m{i}{"-pool".repeat(dice.below(22))}", 64, 64),
    is_upgraded: dice.below(2) == 0,
  })

  for number in 1..=16 {
    at = dice.below(machines.size)
    machines[at].replicas.push(replica("web #{number}"))
  }

  cluster_of([service("web", 1, 1, copies: 20 + dice.below(6))], machines)
}

// The label of the card or the tray that can be seen at a point.
fn seen_at(tab: BrowserTab, point: Point) -> Text? {
  if holds(tab.bounding_box(css(".tray")), point) { return "Not placed" }
  if not holds(tab.bounding_box(css(".scroller")), point) { return none }
  at = try tab.bounding_boxes(css(".machine")).find_where(box => holds(box, point))
  tab.texts(css(".machine h3"))[at]
}

// An edge is only exact to a pixel, and a card's corners are rounded.
fn is_borderline(tab: BrowserTab, point: Point) -> Bool {
  tab.bounding_boxes(css(".machine, .tray, .scroller")).any(box => {
    across = min((point.x - box.x).abs(), (point.x - box.x - box.width).abs())
    down = min((point.y - box.y).abs(), (point.y - box.y - box.height).abs())
    min(across, down) < 1.0 or max(across, down) < 14.0
  })
}

// A point in the window, in or around one of the page's parts. Half are near its top or its bottom.
fn draw_point(tab: BrowserTab, window: BoundingBox, edit dice: random.Rng) -> Point {
  parts = tab.bounding_boxes(css(".machine, .tray, .summary, .panel"))
  loop {
    box = parts[dice.below(parts.size)]
    down = match dice.below(4) {
      0 => dice.float() * 50.0 - 15.0
      1 => box.height + dice.float() * 50.0 - 25.0
      else => dice.float() * box.height
    }

    point = Point { x: box.x - 20.0 + dice.float() * (box.width + 40.0), y: box.y + down }
    if holds(window, point) { return point }
  }
}

// Drags a copy to a drawn point and lets go. Returns what could be seen there.
fn drag_anywhere(
  tab: BrowserTab,
  label: Str,
  window: BoundingBox,
  by_finger: Bool,
  edit dice: random.Rng,
) -> Text? {
  lift(tab, label, by_finger: by_finger)
  loop {
    point = draw_point(tab, window, edit dice)
    move_to(tab, point, by_finger: by_finger)
    wait(100ms)
    if is_borderline(tab, point) { continue }
    seen = seen_at(tab, point)

    // The gap shows where the copy would land, and nowhere else.
    expect tab.is_visible(css(".sortable-gap")) == (seen is not none)
    if seen is some(place) {
      expect tab.is_visible(css("[aria-label='{place}'] .sortable-gap"))
    }

    let_go(tab, by_finger: by_finger)
    return seen
  }
}

test "on drawn boards, a copy ends on what's seen under the pointer, or else stays where it was" {
  set_time_limit(180s)
  (width, height, by_finger) = each((1280, 560, false), (1920, 1080, false), (390, 844, true))
  var dice = random.new(width)
  Screen { tab, window } = open_first_screen(width, height, has_touch: by_finger)
  tab.set_frame_rate(20)

  var landed = 0, stayed = 0
  for _ in 0..3 {
    store_board(tab, roomy_board(edit dice))
    for _ in 0..8 {
      labels = copies_in_sight(tab, window) + tab.texts(css(".tray li:first-child b"))
      label = labels[dice.below(labels.size)]
      before = stored_text(tab)
      if drag_anywhere(tab, label, window, by_finger, edit dice) is some(place) {
        expect tab.texts(css("main [aria-label='{place}'] .tile b")).has(label)
        landed += 1
      } else {
        expect stored_text(tab) == before
        stayed += 1
      }
    }
  }

  expect landed >= 5 and stayed >= 3
}

test "the tray gets a drop even when a machine is hidden behind it" {
  tab = open_tab("/")
  tab.resize(1280, 630)
  expect tab.bounding_box(css(".tray ul")).overlaps(tab.bounding_box(css("[aria-label=hazel] ul")))
  drag(tab, "api #1", heading("Not placed"))
  expect copies_in_tray(tab) == ["api #1"]
}

test "a copy that's dropped on a plan doesn't land on a machine that's hidden behind it" {
  tab = open_tab("/")
  tab.resize(360, 740)
  tab.click("alder: No plan found")
  drag(tab, "api #1", css(".panel"), 100.0, 150.0)
  expect copies_on(tab, "alder").has("api #1") and tab.is_disabled("Undo")
}
