// Ways for page tests to use the controls that take more than one step to reach.
import test_tabs { BrowserTab, css }

// Picks an item from the menu of a machine, or of "the api service".
pub fn choose(tab: BrowserTab, subject: Str, option: Str) {
  tab.click("Options for {subject}")
  tab.click(option)
}

// Ticks a service in its form, or takes its tick away.
pub fn toggle_tick(tab: BrowserTab, service: Str) {
  choose(tab, "the {service} service", "Edit…")
  tab.click("Stops with its machine")
  tab.click("Save")
}

pub fn open_file(tab: BrowserTab, contents: [u8]) {
  tab.add_file("board.json", "application/json", contents)
  tab.type(css("input[type=file]"), "board.json")
}

pub fn copied_runbook(tab: BrowserTab) -> Text {
  tab.click("Copy runbook")
  tab.copied() else panic("nothing was copied")
}

pub fn choose_round(tab: BrowserTab, title: Str) { tab.click(css(".round b", text: title)) }
