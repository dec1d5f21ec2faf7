// Marking machines as upgraded, or as waiting.
import test_tabs { css, open_tab }
import ./cluster { Machine }
import ./support/clicking { choose, open_file }
import ./support/fixtures { roomy_pair, roomy_trio }
import ./support/opening { open_board }
import ./support/reading { badges, upgraded }
import ./support/storing { stored_text }

with test_tabs

test "a mark is set and lifted in a machine's menu, outlasts a reload, and can be undone" {
  tab = open_tab("/")
  expect upgraded(tab).is_empty()
  for name in ["elm", "birch"] { choose(tab, name, "Mark as upgraded") }
  tab.reload()
  expect upgraded(tab) == ["birch", "elm"]
  choose(tab, "elm", "Mark as waiting")
  expect upgraded(tab) == ["birch"]
  tab.click("Undo")
  expect upgraded(tab) == ["birch", "elm"]
}

test "a renamed machine keeps its mark, and its twin is waiting" {
  tab = open_tab("/")
  choose(tab, "elm", "Mark as upgraded")
  choose(tab, "elm", "Edit…")
  tab.type("Name", "ash")
  tab.click("Save")
  choose(tab, "ash", "Add another of this size")
  expect upgraded(tab) == ["ash"] and tab.is_visible("spare-1: Empty")
}

test "a form that was open keeps a mark that another tab has set" {
  (tab, other) = (open_tab("/"), open_tab("/"))
  choose(tab, "elm", "Edit…")
  choose(other, "elm", "Mark as upgraded")
  tab.type("Name", "ash")
  tab.click("Save")
  expect upgraded(tab) == ["ash"]
}

test "starting a new upgrade lifts every mark and changes nothing else, in one step" {
  tab = open_tab("/")
  choose(tab, "elm", "Close to new copies")
  before = stored_text(tab)
  for name in ["birch", "elm"] { choose(tab, name, "Mark as upgraded") }
  tab.click("Board")
  tab.click("Start a new upgrade")
  expect upgraded(tab).is_empty() and stored_text(tab) == before
  tab.click("Undo")
  expect upgraded(tab) == ["birch", "elm"]
}

test "a file has the marks" {
  tab = open_tab("/")
  choose(tab, "elm", "Mark as upgraded")
  tab.click("Board")
  tab.click("Download as a file")
  file = tab.downloads()[0].body
  expect file.contains(`"is_upgraded": true`)
  tab.click("Undo")
  open_file(tab, file)
  expect upgraded(tab) == ["elm"]
}

test "applying a badge's plan neither sets a mark nor lifts one" {
  var pair = roomy_pair()
  pair.machines[0].is_upgraded = each(false, true)
  tab = open_board(pair)
  tab.click("oak: Drains in 1 move")
  tab.click("Apply to board")
  expect badges(tab)[0] == "Empty"
  expect upgraded(tab) == if pair.machines[0].is_upgraded { ["oak"] } else { [] }
}

test "a badge's plan prefers an upgraded machine to a tighter fit" {
  tab = open_board(roomy_trio())
  tab.click("oak: Drains in 1 move")
  expect tab.texts(css(".move b")) == ["web #1 → pine"]
  choose(tab, "elm", "Mark as upgraded")
  expect tab.texts(css(".move b")) == ["web #1 → elm"]
}
