// Ways for page tests to read the page back.
import test_tabs { BrowserTab, css }

// The machines whose cards say "Upgraded".
pub fn upgraded(tab: BrowserTab) -> List<Text> {
  tab.texts(css(".machine h3"))
    .filter(name => tab.texts(css(".machine[aria-label='{name}'] .badge")).has("Upgraded"))
}

// The services whose rows say "Stops with its machine".
pub fn ticked(tab: BrowserTab) -> List<Text> {
  rows = tab.texts(css(".services li"))
  var names = List<Text>()
  for at, name in tab.texts(css(".services li b")) {
    if rows[at].contains("Stops with its machine") { names.push(name) }
  }

  names
}

pub fn badges(tab: BrowserTab) -> List<Text> { tab.texts(css(".machine .verdict")) }

pub fn copies_on(tab: BrowserTab, machine: Str) -> List<Text> {
  tab.texts(css(".machine[aria-label='{machine}'] .tile b"))
}

pub fn copies_in_tray(tab: BrowserTab) -> List<Text> { tab.texts(css(".tray .tile b")) }

pub fn meters(tab: BrowserTab, machine: Str) -> List<Text> {
  tab.texts(css(".machine[aria-label='{machine}'] .reading"))
}

// The heading above the machines, which says what a rehearsal is showing.
pub fn caption(tab: BrowserTab) -> Text { tab.texts(css(".summary h2")).join("") }

pub fn panel_title(tab: BrowserTab) -> Text { tab.texts(css(".panel h2")).join("") }

pub fn round_titles(tab: BrowserTab) -> List<Text> { tab.texts(css(".round b")) }

pub fn round_outcomes(tab: BrowserTab) -> List<Text> { tab.texts(css(".round .outcome")) }

// The titles of the steps that the panel lists.
pub fn steps(tab: BrowserTab) -> List<Text> { tab.texts(css(".panel ol b")) }
