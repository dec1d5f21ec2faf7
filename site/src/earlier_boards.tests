// Boards that earlier versions of the page saved.
import json
import test_tabs { BrowserTab, css, open_blank_tab, open_tab }
import ./support/clicking { choose }
import ./support/fixtures { cluster_of, machine }
import ./support/reading { badges, ticked, upgraded }
import ./support/storing { saved_key, store_text }

with test_tabs

fn open_with_earlier(text: Str) -> BrowserTab {
  tab = open_blank_tab()
  tab.store(:local, saved_key, text)
  tab.visit("/")
  tab
}

test "a board that an earlier version saved opens, and can be changed" {
  tab = open_with_earlier(json.encode(cluster_of([], [machine("oak", 8, 4)])))
  for _ in 0..2 { choose(tab, "oak", "Add another of this size") }
  tab.click("Undo")
  tab.reload()
  expect tab.texts(css(".machine h3")) == ["oak", "spare-1"]
  store_text(tab, "damaged")
  expect tab.is_visible("Your saved board couldn't be read, so this is an earlier one.")
}

test "an earlier version's board that can't be read is reported, and kept" {
  tab = open_with_earlier("damaged")
  expect tab.is_visible("Your saved board couldn't be read, so this is the example.")
  tab.click("start your own board")
  expect tab.count(css("main .alert")) == 0 and tab.stored(:local, saved_key) == "damaged"
}

// This is how the page saved a board before there were marks.
const unmarked = `{"services":{"web":{"needs":{"memory":2.000,"processors":1.000},"copies":1,"minimum":1,"apart_from":[],"color":0}},"machines":[{"name":"oak","capacity":{"memory":16.000,"processors":8.000},"is_closed":false,"replicas":[{"service":"web","number":1}]},{"name":"pine","capacity":{"memory":12.000,"processors":4.000},"is_closed":false,"replicas":[]}]}`

test "a board that was saved before there were marks opens, with every machine waiting" {
  tab = open_tab("/")
  tab.store(each(:unsent, :local), saved_key, unmarked)
  tab.reload()
  expect badges(tab) == ["Drains in 1 move", "Empty"] and upgraded(tab).is_empty()
}

// This is how the page saved a board before there were ticks.
const unticked = `{"services":{"logs":{"needs":{"memory":3.000,"processors":0.500},"copies":2,"minimum":1,"apart_from":["logs"],"color":0},"web":{"needs":{"memory":2.000,"processors":1.000},"copies":1,"minimum":1,"apart_from":[],"color":0}},"machines":[{"name":"oak","capacity":{"memory":16.000,"processors":8.000},"is_closed":false,"is_upgraded":false,"replicas":[{"service":"logs","number":1},{"service":"web","number":1}]},{"name":"pine","capacity":{"memory":8.000,"processors":4.000},"is_closed":false,"is_upgraded":false,"replicas":[{"service":"logs","number":2}]}]}`

test "a board that was saved before there were ticks opens, with no service ticked" {
  tab = open_tab("/")
  tab.store(each(:unsent, :local), saved_key, unticked)
  tab.reload()
  expect badges(tab) == ["No plan found", "No plan found"] and ticked(tab).is_empty()
}
