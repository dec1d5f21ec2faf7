// A form saves what was changed in it, and nothing else.
import test_tabs { BrowserTab, css, open_tab, role }
import ./example { example_board }
import ./support/clicking { choose }

with test_tabs

type Entry = nothing | typed(field: Text, text: Text) | spread | tick | add_rival(Text) | lift_rival

fn enter(tab: BrowserTab, entry: Entry) {
  match entry {
    :nothing => {}
    :typed(field, text) => tab.type(field, text)
    :spread => tab.click("At most one copy on a machine")
    :tick => tab.click("Stops with its machine")
    :lift_rival => tab.press_in("Never on a machine with", "backspace")
    :add_rival(name) => {
      tab.type("Never on a machine with", name)
      tab.click(role(:option, name))
    }
  }

  tab.click("Save")
  expect tab.count(css("form")) == 0
}

// Two forms that are open at once should give the board that they would one after the other.
fn compare_with_taking_turns(subject: Str, first: Entry, second: Entry) {
  (tab, other, alone) = (open_tab("/"), open_tab("/"), open_tab("/", browser: "alone"))
  choose(tab, subject, "Edit…")
  choose(other, subject, "Edit…")
  enter(other, first)
  enter(tab, second)
  for entry in [first, second] {
    choose(alone, subject, "Edit…")
    enter(alone, entry)
  }

  expect tab.texts(css(".machine, .services li")) == alone.texts(css(".machine, .services li"))
}

// Each entry is made in the other tab while the next is made in this one.
const service_entries: List<Entry> = [
  :typed("Memory in GiB", "15"),
  :lift_rival,
  :typed("Processors in CPU", "6"),
  :add_rival("redis"),
  :typed("Copies", "3"),
  :typed("Must keep running", "1"),
  :tick,
  :spread,
  :typed("Name", "find"),
]

const machine_entries: List<Entry> = [
  :typed("Memory in GiB", "15"), :typed("Processors in CPU", "6"), :typed("Name", "oak"),
]

test "a service's form keeps another tab's change to any other field" {
  set_time_limit(120s)
  at = each(1..service_entries.size)
  compare_with_taking_turns("the search service", service_entries[at - 1], service_entries[at])
}

test "a machine's form keeps another tab's change to any other field" {
  set_time_limit(120s)
  at = each(1..machine_entries.size)
  compare_with_taking_turns("maple", machine_entries[at - 1], machine_entries[at])
}

test "no service's form changes the board if it's saved untouched" {
  tab = open_tab("/")
  choose(tab, "the {each(example_board().cluster.services.keys())} service", "Edit…")
  enter(tab, :nothing)
  expect tab.is_disabled("Undo")
}

test "a form that changes nothing adds no step" {
  tab = open_tab("/")
  choose(tab, "maple", "Edit…")
  tab.click("Save")
  expect tab.is_disabled("Undo")
}
