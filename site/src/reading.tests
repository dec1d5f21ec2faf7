// Ways for page tests to read the page back.
import test_tabs { BrowserTab, css }

pub fn badges(tab: BrowserTab) -> List<Text> { tab.texts(css(".machine .verdict")) }

pub fn copies_on(tab: BrowserTab, machine: Str) -> List<Text> {
  tab.texts(css(".machine[aria-label='{machine}'] .tile b"))
}

pub fn meters(tab: BrowserTab, machine: Str) -> List<Text> {
  tab.texts(css(".machine[aria-label='{machine}'] .reading"))
}

// Picks an item from a machine's menu.
pub fn choose(tab: BrowserTab, machine: Str, option: Str) {
  tab.click("Options for {machine}")
  tab.click(option)
}
