import test_tabs { BrowserTab, css }
import ./cluster { Machine }
import ./support/clicking { choose_round }
import ./support/fixtures { cluster_of, machine, service }
import ./support/opening { open_board }
import ./support/reading { steps }

with test_tabs

// Opens the steps of a badge or of a round. They have a pause, a move and a restart.
fn open_steps(source: Str, is_round: Bool) -> BrowserTab {
  cluster = cluster_of(
    [service("job-runner", 8, 2), service("web-front", 2, 1, minimum: 1)],
    [
      machine(source, 16, 8, ["job-runner #1", "web-front #1"]),
      Machine { ..machine("node-02", 4, 4), is_upgraded: true },
    ],
  )

  tab = open_board(cluster, may_pause: true)
  tab.click(if is_round { "Plan the upgrade" } else { "{source}: Drains by pausing 1 copy" })
  if is_round { choose_round(tab, "Round 2: {source}") }
  tab
}

test "at any width, each name in a list of steps is on one line" {
  set_time_limit(120s)
  tab = open_steps("node-01", each(false, true))
  expect steps(tab)[..2] == ["Pause job-runner #1", "web-front #1 → node-02"]
  hyphens = tab.texts(css(".panel ol")).join("").bytes.count(it => it == '-')
  expect hyphens >= 12 and tab.count(css(".panel ol .word")) == hyphens
  for width in 280..400 by 8 {
    tab.resize(width, 740)
    expect tab.bounding_boxes(css(".panel ol .word")).all(box => box.height < 24.0)
  }
}

test "on a phone, a name that's longer than a line wraps, and the upgrade's panel fits" {
  tab = open_steps("node-{"0".repeat(60)}", true)
  tab.resize(360, 740)
  for part in ["html", ".panel-body"] { expect not tab.overflows_horizontally(css(part)) }
  for part in ["#plan-title", ".panel footer"] {
    box = tab.bounding_box(css(part))
    expect box.y + box.height <= 740.5
  }
}
