import test_tabs { BrowserTab, css, open_tab }
import ./support/clicking { choose }
import ./support/reading { badges, copies_on, meters }

with test_tabs

fn fill(tab: BrowserTab, name: Str, memory: Str, processors: Str) {
  tab.type("Name", name)
  tab.type("Memory in GiB", memory)
  tab.type("Processors in CPU", processors)
  tab.click("Save")
}

test "a new machine changes the badges, and outlasts a reload" {
  tab = open_tab("/")
  tab.click("Add machine")
  fill(tab, " oak ", "24.125", "4")
  tab.reload()
  expect meters(tab, "oak") == ["0 / 24.125 GiB", "0 / 4 CPU"]
  expect badges(tab)[0] == "Drains in 4 moves" and badges(tab)[6] == "Empty"
}

test "a machine isn't added with a size that makes no sense" {
  tab = open_tab("/")
  tab.click("Add machine")
  fill(tab, "oak", each("", "0", "-4", "lots", "0.0001", "1000001"), "4")
  expect tab.is_visible("New machine")
  tab.click("Cancel")
  expect badges(tab).size == 6
}

test "a refused edit says why, and can be put right" {
  tab = open_tab("/")
  choose(tab, "maple", "Edit…")
  expect tab.value("Memory in GiB") == "16"
  fill(tab, "elm", "16", "8")
  expect tab.texts(css("form [role=alert]")) == ["The name elm is already in use."]
  fill(tab, "oak", "9.5", "8")
  expect tab.texts(css("form [role=alert]")) == ["That would put oak 0.5 GiB over its capacity."]
  fill(tab, "oak", "10", "8")
  expect copies_on(tab, "oak") == ["worker #3", "api #6"]
}

test "a form can't bring back a machine that another tab has removed" {
  (tab, other) = (open_tab("/"), open_tab("/"))
  choose(tab, "maple", "Edit…")
  choose(other, "maple", "Remove")
  tab.click("Save")
  expect tab.texts(css("form [role=alert]")) == ["The board has no maple."]
}

test "Escape closes a form, and discards what was typed" {
  tab = open_tab("/")
  choose(tab, "maple", "Edit…")
  tab.type("Name", "oak")
  tab.press("escape")
  expect tab.count(css("form")) == 0 and tab.is_disabled("Undo")
  choose(tab, "maple", "Edit…")
  expect tab.value("Name") == "maple"
}
