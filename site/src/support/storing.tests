// Ways for page tests to read the saved board, and to write it as another tab would.
import json
import test_tabs { BrowserTab }
import ../cluster { Cluster }

// This isn't taken from the page, so that changing the page's key fails the tests.
pub const saved_key = "drain-board"

pub fn stored_text(tab: BrowserTab) -> Text? { tab.stored(:unsent, saved_key) }

// A tab that's frozen doesn't hear of what's stored.
pub fn store_text(tab: BrowserTab, text: Str?, is_heard: Bool = true) {
  tab.store(:unsent, saved_key, text, is_heard: is_heard)
}

pub fn store_board(tab: BrowserTab, cluster: Cluster, is_heard: Bool = true) {
  store_text(tab, json.encode(cluster), is_heard: is_heard)
}
