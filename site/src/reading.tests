// Ways for page tests to open the page, and read it back.
import json
import test_tabs { BrowserTab, css, open_tab }
import ./cluster { Cluster }

pub fn open_board(cluster: Cluster, may_pause: Bool = false) -> BrowserTab {
  tab = open_tab("/")
  tab.store(:unsent, "drain-board", json.encode(cluster))
  if may_pause { tab.click("Let spare copies pause") }
  tab
}

pub fn open_file(tab: BrowserTab, contents: [u8]) {
  tab.add_file("board.json", "application/json", contents)
  tab.type(css("input[type=file]"), "board.json")
}

// The machines whose cards say "Upgraded".
pub fn upgraded(tab: BrowserTab) -> List<Text> {
  tab.texts(css(".machine h3"))
    .filter(name => tab.texts(css(".machine[aria-label='{name}'] .badge")).has("Upgraded"))
}

// The services whose rows say "Stops with its machine".
pub fn ticked(tab: BrowserTab) -> List<Text> {
  rows = tab.texts(css(".services li"))
  var names = List<Text>()
  for at, name in tab.texts(css(".services li b")) {
    if rows[at].contains("Stops with its machine") { names.push(name) }
  }

  names
}

// Ticks a service in its form, or takes its tick away.
pub fn toggle_tick(tab: BrowserTab, service: Str) {
  choose(tab, "the {service} service", "Edit…")
  tab.click("Stops with its machine")
  tab.click("Save")
}

pub fn badges(tab: BrowserTab) -> List<Text> { tab.texts(css(".machine .verdict")) }

pub fn copies_on(tab: BrowserTab, machine: Str) -> List<Text> {
  tab.texts(css(".machine[aria-label='{machine}'] .tile b"))
}

pub fn meters(tab: BrowserTab, machine: Str) -> List<Text> {
  tab.texts(css(".machine[aria-label='{machine}'] .reading"))
}

// Picks an item from a machine's menu.
pub fn choose(tab: BrowserTab, machine: Str, option: Str) {
  tab.click("Options for {machine}")
  tab.click(option)
}

pub fn open_upgrade(cluster: Cluster, may_pause: Bool = false) -> BrowserTab {
  tab = open_board(cluster, may_pause: may_pause)
  tab.click("Plan the upgrade")
  tab
}

pub fn panel_title(tab: BrowserTab) -> Text { tab.texts(css(".panel h2")).join("") }

pub fn round_titles(tab: BrowserTab) -> List<Text> { tab.texts(css(".round b")) }

pub fn round_outcomes(tab: BrowserTab) -> List<Text> { tab.texts(css(".round .outcome")) }

pub fn copied_runbook(tab: BrowserTab) -> Text {
  tab.click("Copy runbook")
  tab.copied() else panic("nothing was copied")
}

pub fn choose_round(tab: BrowserTab, title: Str) { tab.click(css(".round b", text: title)) }

// The titles of the steps that the panel lists.
pub fn steps(tab: BrowserTab) -> List<Text> { tab.texts(css(".panel ol b")) }
