// The saved boards that couldn't be read. Such a text stays under the board's key until the next
// save. The slot then sets it aside, as "KEY.unread", then "KEY.unread.2" and so on.
import json
import page { StorageArea }
import ./board { Board }

pub const board_key = "drain-board"
const aside_key = "{board_key}.unread"

pub fn newest_text() -> Text? {
  // Only earlier versions of the page wrote to `:local`, so what's there is older.
  newest_in(:unsent) else newest_in(:local)
}

fn newest_in(area: StorageArea) -> Text? {
  if Storage.get(area, board_key) is some(text) and json.try_decode<Board>(text) is none {
    return text
  }

  set_aside(area).last()?.text
}

// Call this before a save. The slot sets no text aside twice, so one that has turned up again would
// otherwise pass for an old one.
pub fn renew_if_repeated() {
  kept = set_aside(:unsent)
  last = kept.last() else return
  text = Storage.get(:unsent, board_key) else return
  if text != last.text and kept.any(it => it.text == text) {
    // If there's no room for this, the text is still kept under its old number.
    _ = Storage.set(:unsent, "{aside_key}.{last.number + 1}", text)
  }
}

data Aside { number: Int, text: Text }

// The oldest comes first.
fn set_aside(area: StorageArea) -> List<Aside> {
  found = Storage.keys(area).filter_map(key => {
    number = if key == aside_key { 1 } else { try key.strip_prefix("{aside_key}.")?.to_int() }
    Aside { number, text: try Storage.get(area, key) }
  })

  found.sorted_by(it => it.number)
}
