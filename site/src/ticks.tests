// Ticking a service as one that stops with its machine.
import test_tabs { css }
import ./support/clicking { choose, open_file, toggle_tick }
import ./support/fixtures { agent_pair }
import ./support/opening { open_board }
import ./support/reading { ticked }

with test_tabs

test "a tick is set and lifted in a service's form, and one Undo takes it away" {
  tab = open_board(agent_pair(is_ticked: false))
  expect ticked(tab).is_empty()
  toggle_tick(tab, "logs")
  expect ticked(tab) == ["logs"]
  if each(false, true) { tab.click("Undo") } else { toggle_tick(tab, "logs") }
  expect ticked(tab).is_empty()
}

test "a tick outlasts a reload, a new name and a file" {
  tab = open_board(agent_pair(is_ticked: false))
  toggle_tick(tab, "logs")
  tab.reload()
  choose(tab, "the logs service", "Edit…")
  expect tab.is_checked("Stops with its machine")
  tab.type("Name", "agent")
  tab.click("Save")
  expect ticked(tab) == ["agent"]

  for item in ["Board", "Download as a file", "Board", "Load the example", "Replace"] {
    tab.click(item)
  }

  file = tab.downloads()[0].body
  expect file.contains(`"stops_with_machine": true`) and ticked(tab).is_empty()
  open_file(tab, file)
  expect ticked(tab) == ["agent"]
}

test "a new service is unticked, unless its box is ticked" {
  tab = open_board(agent_pair())
  tab.click("Add service")
  tab.type("Name", "cron")
  for field in ["Memory in GiB", "Processors in CPU"] { tab.type(field, "1") }
  wants_tick = each(false, true)
  if wants_tick { tab.click("Stops with its machine") }
  tab.click("Save")
  expect tab.count(css(".services li")) == 3
  expect ticked(tab) == if wants_tick { ["logs", "cron"] } else { ["logs"] }
}
