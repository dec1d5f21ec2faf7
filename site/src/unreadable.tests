import json
import random
import test_tabs { BrowserTab, css, open_tab, role, wait }
import ./fixtures { roomy_pair }
import ./reading { choose }

with test_tabs

const offer = "Download the unreadable board"

fn download_from_menu(tab: BrowserTab) -> List<u8>? {
  tab.click("Board")
  if not tab.is_visible(role(:menuitem, offer)) {
    tab.press("escape")
    return none
  }

  earlier = tab.downloads().size
  tab.click(role(:menuitem, offer))
  wait(2s)  // Browsers hold back downloads that come too fast.
  tab.downloads()[earlier].body
}

test "a board that couldn't be read can be downloaded, mended and opened" {
  damaged = json.encode(roomy_pair()).replace(`"memory":2`, `"memory":99`)
  tab = open_tab("/")
  expect not tab.is_visible(offer) and download_from_menu(tab) is none

  tab.store(:unsent, "drain-board", damaged)
  tab.reload()
  expect tab.has_text(css("main .alert"), "couldn't be read")
  tab.click(offer)
  expect tab.downloads()[0].name == "drain-board-unreadable.json"
  expect tab.downloads()[0].body == damaged.bytes
  expect tab.stored_keys(:unsent) == ["drain-board"]
    and tab.stored(:unsent, "drain-board") == damaged
  expect tab.count(css("main .alert")) == 1 and tab.is_disabled("Undo")

  tab.click("start your own board")
  tab.reload()
  expect tab.count(css("main .alert")) == 0 and download_from_menu(tab) == damaged.bytes

  tab.add_file("board.json", "application/json", damaged.replace("99", "2"))
  tab.type(css("input[type=file]"), "board.json")
  expect tab.stored(:unsent, "drain-board") == json.encode(roomy_pair())
}

// These would be changed by tidying, or by being read as JSON and written again.
const odd_texts: List<Text> = ["", "\u{feff} \{ \"b\" : 1.50 }\r\n", "ø 🌲\u{0}", "null"]

test "through any run of damage, edits and reloads, the menu gives the newest text exactly" {
  set_time_limit(4m)
  tab = open_tab("/")
  var dice = random.new(1), newest: Text? = none, kept = Set<Text>()
  for at in 0..90 {
    match dice.below(7) {
      0..=2 => {
        text = odd_texts.get(dice.below(8)) else "damaged {at}"
        tab.store(:unsent, "drain-board", text, is_heard: dice.below(3) > 0)
        newest = text
      }
      3..=5 => {
        choose(tab, "elm", "Add another of this size")
        if newest is some(text) { _ = kept.add(text) }
      }
      else => tab.reload()
    }

    expect download_from_menu(tab) == newest.map(it => concat([it]))
  }

  // The order of the texts' keys stops being that of their numbers at ten.
  expect kept.size > 10
}

test "a text that turns up again is the newest" {
  tab = open_tab("/")
  for text in ["first", "second"] {
    tab.store(:unsent, "drain-board", text)
    choose(tab, "elm", "Add another of this size")
  }

  tab.store(:unsent, "drain-board", "first", is_heard: false)
  if each(false, true) { tab.click("Undo") } else { choose(tab, "elm", "Remove") }
  expect tab.stored(:unsent, "drain-board") != "first"
  expect download_from_menu(tab) == "first".bytes
}

test "what an earlier version of the page left is offered, until there's something newer" {
  (board, newest) = each(("damaged", "damaged"), (json.encode(roomy_pair()), "older"))
  tab = open_tab("/")
  tab.store(:local, "drain-board.unread", "oldest")
  tab.store(:local, "drain-board.unread.2", "older")
  tab.store(:local, "drain-board", board)
  for text in [newest, "newer"] {
    expect download_from_menu(tab) == text.bytes
    for label in ["Board", "Start an empty board", "Replace"] { tab.click(label) }
    tab.reload()
    expect download_from_menu(tab) == text.bytes
    tab.store(:unsent, "drain-board", "newer")
  }
}

test "the text is still offered after an edit that there's no room to save" {
  tab = open_tab("/")
  tab.store(:unsent, "drain-board", "damaged")
  tab.set_storage_full(true)
  tab.click("start your own board")
  expect download_from_menu(tab) == "damaged".bytes
}

test "a menu that's open hears of a text that another tab has stored" {
  tab = open_tab("/")
  tab.click("Board")
  tab.store(:unsent, "drain-board", "damaged")
  expect tab.is_visible(role(:menuitem, offer))
}

test "the warning says so if its text has gone from the browser" {
  tab = open_tab("/")
  tab.store(:unsent, "drain-board", "damaged")
  tab.store(:unsent, "drain-board", none, is_heard: false)
  tab.click(offer)
  expect tab.is_visible("This browser no longer has the unreadable board.")
  expect tab.downloads().is_empty()
}
