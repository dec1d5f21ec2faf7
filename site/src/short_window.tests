// A plan's panel in a window with little height, such as a phone on its side.
import test_tabs { css, open_tab }
import ./cluster { Cluster, Machine }
import ./example { example_board }
import ./placing
import ./support/clicking { choose_round }
import ./support/fixtures { cloud_name, cluster_of, machine, replica, service }
import ./support/sight { Screen, open_screen }

with test_tabs

fn shows_heading(screen: Screen) -> Bool {
  screen.shows("#plan-title") and screen.shows("[aria-label='Close the plan']")
}

// Turns the wheel over the panel, as far as it takes to show all of a step if that can be done.
fn can_read(screen: Screen, step: Str) -> Bool {
  for _ in 0..3 {
    if screen.shows(step) { return true }
    (box, body) = (screen.tab.bounding_box(css(step)), screen.tab.bounding_box(css(".panel-body")))
    overhang = box.y + box.height - min(body.y + body.height, screen.window.height)
    screen.tab.scroll_by(css(".panel-body"), 0.0, overhang.ceil())
  }

  screen.shows(step)
}

test "in a short window, a plan's title, verdict and steps can be read, and it can be closed" {
  set_time_limit(120s)
  (width, height, has_touch) = each((683, 328, false), (667, 331, true), (640, 320, false))
  var cluster = example_board().cluster
  if each(true, false) { placing.unplace(edit cluster, replica("api #1")) }
  screen = open_screen(cluster, width, height, has_touch: has_touch)
  tab = screen.tab
  tab.click("maple: Drains in 2 moves")
  expect tab.texts(css(".panel header")) == ["Draining maple Drains in 2 moves"]
  expect shows_heading(screen) and screen.shows(".outcome")
  expect tab.texts(css(".move b"))[0] == "worker #3 → elm"
  expect can_read(screen, ".moves li:first-child")
  if has_touch { tab.tap("Close the plan") } else { tab.click("Close the plan") }
  expect not tab.is_visible("Draining maple")
}

// The tray is overflowing, and the one waiting machine has a long name and a step of each kind.
fn crowded_board() -> Cluster {
  services = [
    service("db", 32, 1),
    service("web", 2, 1, copies: 30, minimum: 1),
    service("logs", 1, 1, is_ticked: true),
  ]
  cluster_of(services, [
    machine(cloud_name(0), 64, 8, ["db #1", "web #1", "logs #1"]),
    Machine { ..machine(cloud_name(1), 8, 8), is_upgraded: true },
  ])
}

test "in any window from 640 by 320, nothing covers a panel's heading, and each step can be read" {
  set_time_limit(120s)

  // Besides the smallest, these are the tightest sizes for each of the other layouts.
  (width, height, has_touch) = each(
    (640, 320, true),
    (640, 320, false),
    (736, 360, true),
    (1280, 320, false),
    (640, 400, false),
    (640, 480, false),
    (640, 512, false),
    (640, 640, true),
    (736, 640, false),
  )
  screen = open_screen(crowded_board(), width, height, has_touch: has_touch)
  tab = screen.tab
  tab.click("Let spare copies pause")
  for is_round in [false, true] {
    tab.click(if is_round { "Plan the upgrade" } else { css("#badge-0") })
    expect shows_heading(screen) and (is_round or screen.shows(".panel header .outcome"))
    expect not tab.overflows_horizontally(css("html, .scroller, .panel-body"))
    if is_round { choose_round(tab, "Round 2: {cloud_name(0)}") }

    for (list, count) in [(".moves", if is_round { 4 } else { 3 }), ("ol:not(.moves)", 2)] {
      expect tab.count(css(".panel {list} li")) == count
      for step in 1..=count {
        expect can_read(screen, "{list} li:nth-child({step})") and shows_heading(screen)
      }
    }

    tab.click(css(".moves li:nth-child(2) button"))
    expect screen.shows("#moving-copy") and screen.shows(".notice") and shows_heading(screen)
    tab.click("Close the plan")
  }

  tab.click("Place for me")
  expect tab.count(css(".tray .tile")) == 20
}

test "toasts don't pile up over a panel's heading" {
  screen = open_screen(crowded_board(), 640, 320)
  screen.tab.click(css("#badge-0"))
  for _ in 0..5 { screen.tab.click("Place for me") }
  expect screen.tab.count(css(".toast")) == 5
  expect shows_heading(screen) and screen.shows(".outcome")
}

test "beside a plan, a card with room for one column doesn't squeeze a copy into a second" {
  cluster = cluster_of(
    [service("db", 1, 1, copies: 2), service("checkout-frontend", 1, 1)],
    [machine("oak", 8, 8, ["db #1", "db #2", "checkout-frontend #1"])],
  )
  tab = open_screen(cluster, 640, 320).tab
  tab.click("oak: No plan found")
  widths = tab.bounding_boxes(css(".machine .tile")).map(box => box.width)
  expect widths == List.filled(3, widths[2]) and widths[2] > 120.0
}

test "in a short window the panel scrolls, and none of its parts is squeezed" {
  set_time_limit(120s)
  tab = open_tab("/")
  if each(none, "elm: Drains in 3 moves", "alder: No plan found", "Plan the upgrade")
      is some(button) {
    tab.click(button)
  }

  width = each(360, 1280)
  heights = [2000, 400].map(height => {
    tab.resize(width, height)
    tab.bounding_boxes(css(".panel-body > *")).map(part => part.height.round())
  })

  expect heights[1] == heights[0]
}
