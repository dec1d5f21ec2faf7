// Where a dragged copy ends up, going by what's under the pointer when it's let go.
import test_tabs { BrowserTab, css, open_tab, wait }
import ./cluster { Machine }
import ./fixtures { agent_pair, cloud_name, cluster_of, machine, service }
import ./reading { copies_on, open_board }

with test_tabs

fn card(name: Str) -> Text { css(".machine[aria-label='{name}']") }

fn tile(label: Str) -> Text { css("main .tile b", text: label) }

fn drag(tab: BrowserTab, label: Str, target: Str, x: F64, y: F64) {
  tab.point_at(tile(label), 10.0, 8.0)
  tab.pointer_down()
  tab.point_at(target, x, y)
  tab.pointer_up()
  wait(1s)
}

test "a copy that's let go on a long name goes to that machine" {
  (height, down) = each((900, 16.0), (560, 36.0))
  var machines =
    List.filled_by(6, i => Machine { ..machine(cloud_name(i), 8, 8), is_upgraded: true })
  machines[0].replicas = [fixtures.replica("web #1")]
  tab = open_board(cluster_of([service("web", 1, 1, minimum: 1)], machines))
  tab.resize(1280, height)
  drag(tab, "web #1", card(cloud_name(4)), 100.0, down)
  expect copies_on(tab, cloud_name(4)) == ["web #1"]
}

test "a copy that's let go in the blank space above the tray stays where it was" {
  tab = open_board(agent_pair())
  drag(tab, "web #1", css(".tray"), 400.0, -120.0)
  expect copies_on(tab, "oak") == ["logs #1", "web #1"] and tab.is_disabled("Undo")
}

test "a copy that's let go on the heading stays where it was" {
  tab = open_tab("/")
  tab.resize(1920, 1080)
  drag(tab, "api #1", css(".top"), 700.0, tab.bounding_box(css(".top")).height + 25.0)
  expect copies_on(tab, "alder") == ["postgres #1", "redis #1", "api #1", "gateway #1"]
  expect tab.is_disabled("Undo")
}
