import json
import test_tabs { BrowserTab, css, open_tab, role }
import ./fixtures { roomy_pair }

with test_tabs

const offer = "Download the unreadable board"

fn download_from_menu(tab: BrowserTab) -> List<u8>? {
  tab.click("Board")
  if not tab.is_visible(role(:menuitem, offer)) {
    tab.press("escape")
    return none
  }

  earlier = tab.downloads().size
  tab.click(role(:menuitem, offer))
  tab.downloads()[earlier].body
}

test "a board that couldn't be read can be downloaded, mended and opened" {
  damaged = json.encode(roomy_pair()).replace(`"memory":2`, `"memory":99`)
  tab = open_tab("/")
  expect not tab.is_visible(offer) and download_from_menu(tab) is none

  tab.store(:unsent, "drain-board", damaged)
  tab.reload()
  expect tab.has_text(css("main .alert"), "couldn't be read")
  tab.click(offer)
  expect tab.downloads()[0].name == "drain-board-unreadable.json"
  expect tab.downloads()[0].body == damaged.bytes
  expect tab.stored_keys(:unsent) == ["drain-board"]
    and tab.stored(:unsent, "drain-board") == damaged
  expect tab.count(css("main .alert")) == 1 and tab.is_disabled("Undo")

  tab.click("start your own board")
  tab.reload()
  expect tab.count(css("main .alert")) == 0 and download_from_menu(tab) == damaged.bytes

  tab.add_file("board.json", "application/json", damaged.replace("99", "2"))
  tab.type(css("input[type=file]"), "board.json")
  expect tab.stored(:unsent, "drain-board") == json.encode(roomy_pair())
}
