import test_tabs { css, open_tab }
import ./cluster { Replica }
import ./support/clicking { choose }
import ./support/fixtures { cluster_of, machine, service }
import ./support/opening { open_board }
import ./support/reading { badges, copies_on }

with test_tabs

test "the first visit shows an example, with a badge on every machine" {
  tab = open_tab("/")
  expect tab.is_visible("Plans found for 4 of 6 machines")
  expect badges(tab) == [
    "No plan found", "No plan found", "Drains in 3 moves", "Drains in 3 moves", "Drains in 3 moves",
    "Drains in 2 moves",
  ]
}

test "the board, the tray and a plan all fit a phone" {
  tab = open_tab("/")
  tab.resize(360, 740)
  choose(tab, "maple", "Remove")
  expect not tab.overflows_horizontally(css("html"))
  tab.click("alder: No plan found")
  expect not tab.overflows_horizontally(css("html"))
  expect tab.bounding_box(css("#plan-title")).y < 740.0
}

test "a board is built from nothing, and its first plan is read" {
  tab = open_tab("/")
  tab.click("start your own board")
  for (button, name, size) in [
    ("Add your first machine", "a", "8"),
    ("Add machine", "b", "4"),
    ("Add service", "web", "3"),
  ] {
    tab.click(button)
    tab.type("Name", name)
    tab.type("Memory in GiB", size)
    tab.type("Processors in CPU", size)
    tab.press("enter")
  }

  tab.click("Place for me")
  expect badges(tab) == ["No plan found", "Empty"]

  // The first copy fits on b, and the shortfall for the second has to count it.
  tab.click("a: No plan found")
  expect tab.is_visible("How far it got (not a plan)")
    and tab.texts(css(".move b")) == ["web #1 → b"]
  expect tab.texts(css(".refusals dd")) == ["2 GiB short, 2 CPU short"]
  tab.type("Progress", "2")
  expect tab.is_visible("Here web #2 gets stuck") and copies_on(tab, "a") == ["web #2"]
}

test "a board of 50 machines and 600 copies can be planned and changed" {
  set_time_limit(120s)
  services = List.filled_by(12, i => service("s{i}", 2, 0.5, copies: 50, minimum: 40))
  var large = cluster_of(services, List.filled_by(50, i => machine("m{i}", 32, 8)))
  for at in 0..50 {
    large.machines[at].replicas =
      List.filled_by(12, i => Replica { service: "s{i}", number: at + 1 })
  }

  tab = open_board(large)
  tab.click("m0: Drains in 12 moves")
  tab.click("Apply to board")
  expect ["m0", "m1", "m3", "m4"].map(name => copies_on(tab, name).size) == [0, 16, 16, 12]
}

test "no run of clicks and typing makes the page panic" {
  set_time_limit(120s)
  open_tab("/").run_random_steps(120)
}

test "every tooltip is on a control that the keyboard reaches, or on that control's label" {
  tab = open_tab("/")
  if each(none, "elm: Drains in 3 moves", "alder: No plan found") is some(badge) {
    tab.click(badge)
  }

  expect tab.count(css("button[data-tip]")) >= 3
  expect tab.texts(css("[data-tip]:not(button, input, label:has(input[data-tip]))")).is_empty()
}
