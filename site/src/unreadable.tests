import json
import random
import test_tabs { BrowserTab, css, open_tab, role, wait }
import ./support/clicking { choose, open_file }
import ./support/fixtures { roomy_pair }
import ./support/reading { badges }
import ./support/storing { saved_key, store_text, stored_text }

with test_tabs

const offer = "Download the unreadable board"

fn overfilled_board() -> Text {
  json.encode(roomy_pair()).replace(`"memory":2`, `"memory":99`)
}

fn download_from_menu(tab: BrowserTab) -> List<u8>? {
  tab.click("Board")
  if not tab.is_visible(role(:menuitem, offer)) {
    tab.press("escape")
    return none
  }

  earlier = tab.downloads().size
  tab.click(role(:menuitem, offer))
  wait(2s)  // Browsers hold back downloads that come too fast.
  tab.downloads()[earlier].body
}

test "a board that couldn't be read can be downloaded, mended and opened" {
  damaged = overfilled_board()
  tab = open_tab("/")
  expect not tab.is_visible(offer) and download_from_menu(tab) is none

  store_text(tab, damaged)
  tab.reload()
  expect tab.has_text(css("main .alert"), "couldn't be read")
  tab.click(offer)
  expect tab.downloads()[0].name == "drain-board-unreadable.json"
  expect tab.downloads()[0].body == damaged.bytes
  expect tab.stored_keys(:unsent) == [saved_key] and stored_text(tab) == damaged
  expect tab.count(css("main .alert")) == 1 and tab.is_disabled("Undo")

  tab.click("start your own board")
  tab.reload()
  expect tab.count(css("main .alert")) == 0 and download_from_menu(tab) == damaged.bytes

  open_file(tab, damaged.replace("99", "2"))
  expect stored_text(tab) == json.encode(roomy_pair())
}

// These would be changed by tidying, or by being read as JSON and written again.
const odd_texts: List<Text> = ["", "\u{feff} \{ \"b\" : 1.50 }\r\n", "ø 🌲\u{0}", "null"]

test "through any run of damage, edits and reloads, the menu gives the newest text exactly" {
  set_time_limit(4m)
  tab = open_tab("/")
  var dice = random.new(1), newest: Text? = none, kept = Set<Text>()
  for at in 0..90 {
    match dice.below(7) {
      0..=2 => {
        text = odd_texts.get(dice.below(8)) else "damaged {at}"
        store_text(tab, text, is_heard: dice.below(3) > 0)
        newest = text
      }
      3..=5 => {
        choose(tab, "elm", "Add another of this size")
        if newest is some(text) { _ = kept.add(text) }
      }
      else => tab.reload()
    }

    expect download_from_menu(tab) == newest.map(it => concat([it]))
  }

  // The order of the texts' keys stops being that of their numbers at ten.
  expect kept.size > 10
}

test "a text that turns up again is the newest" {
  tab = open_tab("/")
  for text in ["first", "second"] {
    store_text(tab, text)
    choose(tab, "elm", "Add another of this size")
  }

  store_text(tab, "first", is_heard: false)
  if each(false, true) { tab.click("Undo") } else { choose(tab, "elm", "Remove") }
  expect stored_text(tab) != "first"
  expect download_from_menu(tab) == "first".bytes
}

test "what an earlier version of the page left is offered, until there's something newer" {
  (board, newest) = each(("damaged", "damaged"), (json.encode(roomy_pair()), "older"))
  tab = open_tab("/")
  tab.store(:local, "{saved_key}.unread", "oldest")
  tab.store(:local, "{saved_key}.unread.2", "older")
  tab.store(:local, saved_key, board)
  for text in [newest, "newer"] {
    expect download_from_menu(tab) == text.bytes
    for label in ["Board", "Start an empty board", "Replace"] { tab.click(label) }
    tab.reload()
    expect download_from_menu(tab) == text.bytes
    store_text(tab, "newer")
  }
}

test "the text is still offered after an edit that there's no room to save" {
  tab = open_tab("/")
  store_text(tab, "damaged")
  tab.set_storage_full(true)
  tab.click("start your own board")
  expect download_from_menu(tab) == "damaged".bytes
}

test "a menu that's open hears of a text that another tab has stored" {
  tab = open_tab("/")
  tab.click("Board")
  store_text(tab, "damaged")
  expect tab.is_visible(role(:menuitem, offer))
}

test "the warning says so if its text has gone from the browser" {
  tab = open_tab("/")
  store_text(tab, "damaged")
  store_text(tab, none, is_heard: false)
  tab.click(offer)
  expect tab.is_visible("This browser no longer has the unreadable board.")
  expect tab.downloads().is_empty()
}

test "a saved board that can't be read isn't silently swapped for the example" {
  tab = open_tab("/")
  store_text(tab, overfilled_board())
  tab.reload()
  expect tab.has_text(css("main .alert"), "couldn't be read") and badges(tab).size == 6
  tab.click("start your own board")
  expect tab.count(css("main .alert")) == 0
    and tab.stored(:unsent, "{saved_key}.unread") is not none
}
