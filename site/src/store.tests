import json
import random
import test_tabs { BrowserTab, open_tab }
import ./support/clicking { choose, open_file }
import ./support/fixtures { cluster_of, machine }
import ./support/reading { badges }
import ./support/storing { store_board, store_text, stored_text }

with test_tabs

// A tab that's frozen, or in the back/forward cache, doesn't hear what other tabs save.
test "Undo doesn't erase a board that this tab hasn't heard of" {
  tab = open_tab("/")
  choose(tab, "maple", "Remove")
  theirs = json.encode(cluster_of([], [machine("oak", 8, 4)]))
  store_text(tab, theirs, is_heard: false)
  tab.click("Undo")
  expect stored_text(tab) == theirs
  expect badges(tab) == ["Empty"] and tab.is_disabled("Undo") and tab.is_disabled("Redo")
}

// These are the controls that replace the whole board without asking, and an ordinary edit.
type Step = undo | redo | leave_example | add_here | add_elsewhere | add_unheard

fn stored_cluster(tab: BrowserTab) -> Cluster {
  json.decode<Cluster>(stored_text(tab) else return example_cluster)
}

test "whatever another tab adds stays on the board, heard of or not" {
  set_time_limit(4m)

  // The runs share a tab, since opening one takes longer than a run does.
  tab = open_tab("/")
  var dice = random.new(1)
  for _ in 0..60 {
    store_board(tab, example_cluster)
    take_steps(tab, List.filled_by(8, _ => Step.all[dice.below(Step.all.size)]))
  }
}

fn take_steps(tab: BrowserTab, steps: [Step]) {
  var theirs = List<Text>()
  for at, step in steps {
    match step {
      :undo => tab.press("control+z")
      :redo => tab.press("control+shift+z")
      :leave_example => if tab.is_visible("start your own board") {
        tab.click("start your own board")
      }
      :add_here => if tab.is_visible("Options for elm") {
        choose(tab, "elm", "Add another of this size")
      }
      :add_elsewhere | :add_unheard => {
        var newer = stored_cluster(tab)
        newer.machines.push(machine("oak-{at}", 8, 4))
        store_board(tab, newer, is_heard: step == :add_elsewhere)
        theirs.push("oak-{at}")
      }
    }

    expect stored_cluster(tab).machines.map(it => it.name).filter(it => it.starts_with("oak"))
      == theirs
  }
}

test "leaving the example doesn't clear a board that has taken its place" {
  tab = open_tab("/")
  theirs = json.encode(cluster_of([], [machine("oak", 8, 4)]))
  store_text(tab, theirs, is_heard: false)
  tab.click("start your own board")
  expect stored_text(tab) == theirs and badges(tab) == ["Empty"]
  expect tab.is_visible("Another tab has changed the board, so that wasn't done.")
}

test "while the storage is full, changes are kept on the page and can be undone" {
  tab = open_tab("/")
  tab.set_storage_full(true)
  for name in ["maple", "elm"] { choose(tab, name, "Remove") }
  tab.press("control+z")
  expect badges(tab).size == 5 and tab.is_visible("Your changes couldn't be saved on this device.")
}

test "a change outlasts a crash that takes the browser's latest local saves" {
  tab = open_tab("/")
  choose(tab, "maple", "Remove")
  for key in tab.stored_keys(:local) { tab.store(:local, key, none, is_heard: false) }
  tab.reload()
  expect badges(tab).size == 5
}

test "the pause switch isn't a change to undo, and outlasts a reload and a file" {
  tab = open_tab("/")
  tab.click("Let spare copies pause")
  expect tab.is_disabled("Undo")
  tab.reload()
  expect tab.is_checked("Let spare copies pause")
  open_file(tab, json.encode(cluster_of([], [machine("oak", 8, 4)])))
  expect badges(tab) == ["Empty"] and tab.is_checked("Let spare copies pause")
}

test "two tabs' changes both last, and Undo can't erase the other's" {
  (tab, other) = (open_tab("/"), open_tab("/"))
  choose(tab, "maple", "Remove")
  choose(other, "elm", "Remove")
  expect badges(tab).size == 4 and tab.is_disabled("Undo")
}
