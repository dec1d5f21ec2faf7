// Marking machines as upgraded, or as waiting.
import test_tabs { css, open_tab }
import ./cluster { Machine }
import ./support/clicking { choose, open_file }
import ./support/fixtures { roomy_pair, roomy_trio }
import ./support/opening { open_board }
import ./support/reading { badges, copies_on, ticked, upgraded }
import ./support/storing { saved_key, stored_text }

with test_tabs

test "a mark is set and lifted in a machine's menu, outlasts a reload, and can be undone" {
  tab = open_tab("/")
  expect upgraded(tab).is_empty()
  for name in ["elm", "birch"] { choose(tab, name, "Mark as upgraded") }
  tab.reload()
  expect upgraded(tab) == ["birch", "elm"]
  choose(tab, "elm", "Mark as waiting")
  expect upgraded(tab) == ["birch"]
  tab.click("Undo")
  expect upgraded(tab) == ["birch", "elm"]
}

test "a renamed machine keeps its mark, and its twin is waiting" {
  tab = open_tab("/")
  choose(tab, "elm", "Mark as upgraded")
  choose(tab, "elm", "Edit…")
  tab.type("Name", "ash")
  tab.click("Save")
  choose(tab, "ash", "Add another of this size")
  expect upgraded(tab) == ["ash"] and tab.is_visible("spare-1: Empty")
}

test "a form that was open keeps a mark that another tab has set" {
  (tab, other) = (open_tab("/"), open_tab("/"))
  choose(tab, "elm", "Edit…")
  choose(other, "elm", "Mark as upgraded")
  tab.type("Name", "ash")
  tab.click("Save")
  expect upgraded(tab) == ["ash"]
}

test "starting a new upgrade lifts every mark and changes nothing else, in one step" {
  tab = open_tab("/")
  choose(tab, "elm", "Close to new copies")
  before = stored_text(tab)
  for name in ["birch", "elm"] { choose(tab, name, "Mark as upgraded") }
  tab.click("Board")
  tab.click("Start a new upgrade")
  expect upgraded(tab).is_empty() and stored_text(tab) == before
  tab.click("Undo")
  expect upgraded(tab) == ["birch", "elm"]
}

test "a card's name isn't squeezed by saying that it's upgraded and closed" {
  var pair = roomy_pair()
  pair.machines[1] = Machine {
    ..pair.machines[1],
    name: "node-0123",
    is_closed: true,
    is_upgraded: true,
  }

  tab = open_board(pair)
  tab.resize(320, 740)
  [plain, marked] = tab.bounding_boxes(css(".machine h3")) else panic("there aren't two cards")
  expect marked.height == plain.height
}

test "a file has the marks" {
  tab = open_tab("/")
  choose(tab, "elm", "Mark as upgraded")
  tab.click("Board")
  tab.click("Download as a file")
  file = tab.downloads()[0].body
  expect file.contains(`"is_upgraded": true`)
  tab.click("Undo")
  open_file(tab, file)
  expect upgraded(tab) == ["elm"]
}

test "applying a badge's plan neither sets a mark nor lifts one" {
  var pair = roomy_pair()
  pair.machines[0].is_upgraded = each(false, true)
  tab = open_board(pair)
  tab.click("oak: Drains in 1 move")
  tab.click("Apply to board")
  expect badges(tab)[0] == "Empty"
  expect upgraded(tab) == if pair.machines[0].is_upgraded { ["oak"] } else { [] }
}

test "a badge's plan prefers an upgraded machine to a tighter fit" {
  tab = open_board(roomy_trio())
  tab.click("oak: Drains in 1 move")
  expect tab.texts(css(".move b")) == ["web #1 → pine"]
  choose(tab, "elm", "Mark as upgraded")
  expect tab.texts(css(".move b")) == ["web #1 → elm"]
}

test "Place for me takes no notice of marks" {
  var trio = roomy_trio()
  trio.machines[0].replicas.clear()
  trio.machines[each(0, 2)].is_upgraded = true
  tab = open_board(trio)
  tab.click("Place for me")
  expect copies_on(tab, "oak") == ["web #1"]
}

test "an empty machine that's upgraded isn't said to need its upgrade" {
  tab = open_board(roomy_pair())
  tab.click("pine: Empty")
  expect tab.has_text(css(".panel"), "its upgrade")
  choose(tab, "pine", "Mark as upgraded")
  expect tab.texts(css(".panel-body p")) == ["Nothing runs on pine, and it's already upgraded."]
}

// This is how the page saved a board before there were marks.
const unmarked = `{"services":{"web":{"needs":{"memory":2.000,"processors":1.000},"copies":1,"minimum":1,"apart_from":[],"color":0}},"machines":[{"name":"oak","capacity":{"memory":16.000,"processors":8.000},"is_closed":false,"replicas":[{"service":"web","number":1}]},{"name":"pine","capacity":{"memory":12.000,"processors":4.000},"is_closed":false,"replicas":[]}]}`

test "a board that was saved before there were marks opens, with every machine waiting" {
  tab = open_tab("/")
  tab.store(each(:unsent, :local), saved_key, unmarked)
  tab.reload()
  expect badges(tab) == ["Drains in 1 move", "Empty"] and upgraded(tab).is_empty()
}

test "the file in README.md opens, with its machine waiting and its service unticked" {
  tab = open_tab("/")
  open_file(tab, `
    {
      "services": {
        "api": { "needs": { "memory": 4, "processors": 0.5 }, "copies": 2, "minimum": 1, "apart_from": ["api"] }
      },
      "machines": [
        { "name": "alder", "capacity": { "memory": 32, "processors": 8 }, "replicas": [{ "service": "api", "number": 1 }] }
      ]
    }
    `)
  expect badges(tab) == ["No plan found"] and upgraded(tab).is_empty() and ticked(tab).is_empty()
}
