import test_tabs { open_tab }
import ./support/carrying { drag, heading }
import ./support/clicking { choose }
import ./support/fixtures { cluster_of, machine, roomy_trio, service }
import ./support/opening { open_board }
import ./support/reading { badges, copies_in_tray, copies_on }

with test_tabs

test "a copy in the tray isn't running, which can block the drain of another" {
  tab = open_tab("/")
  drag(tab, "redis #1", heading("Not placed"))
  expect tab.is_visible("1 copy not running") and badges(tab)[4] == "No plan found"
  tab.click("hazel: No plan found")
  expect tab.is_visible(
    "This copy can't be stopped: redis has only 1 running, and its minimum is 2."
  )
}

test "Place for me rehouses what it can of a removed machine, and says what's left" {
  tab = open_tab("/")
  choose(tab, "birch", "Remove")
  expect copies_in_tray(tab) == ["postgres #2", "api #2", "worker #1"]
  tab.click("Place for me")
  expect copies_in_tray(tab) == ["postgres #2"]
  expect tab.is_visible("No place was found for 1 copy.")
}

test "Place for me takes no notice of marks" {
  var trio = roomy_trio()
  trio.machines[0].replicas.clear()
  trio.machines[each(0, 2)].is_upgraded = true
  tab = open_board(trio)
  tab.click("Place for me")
  expect copies_on(tab, "oak") == ["web #1"]
}

test "Place for me still starts with the largest copy, though it's ticked" {
  services = [service("logs", 3, 1, is_ticked: true), service("web", 2, 1)]
  tab = open_board(cluster_of(services, [machine("oak", 4, 4)]))
  tab.click("Place for me")
  expect copies_on(tab, "oak") == ["logs #1"]
}
