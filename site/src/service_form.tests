import test_tabs { BrowserTab, css, open_tab, role }
import ./support/clicking { choose }
import ./support/reading { badges, copies_on, meters }
import ./support/storing { stored_text }

with test_tabs

fn open_service(name: Str) -> BrowserTab {
  tab = open_tab("/")
  choose(tab, "the {name} service", "Edit…")
  tab
}

fn pick_rival(tab: BrowserTab, name: Str) {
  tab.type("Never on a machine with", name[..3])
  tab.click(role(:option, name))
}

fn refusal(tab: BrowserTab) -> Text {
  tab.click("Save")
  tab.texts(css("form .alert")).join("")
}

test "a new service starts with nothing running" {
  tab = open_tab("/")
  tab.click("Add service")
  tab.type("Name", "cron")
  tab.type("Memory in GiB", ".5")
  tab.type("Processors in CPU", "0.1")
  tab.type("Copies", "3")
  pick_rival(tab, "worker")
  tab.click("Save")
  expect tab.texts(css(".services li:last-child :is(b, small, .count)"))
    == ["cron", "0.5 GiB · 0.1 CPU", "0 of 3 running, below its minimum 1", "Never with worker"]
}

test "a renamed and resized service keeps its copies and rules, and changes the badges" {
  tab = open_service("postgres")
  tab.type("Name", "db")
  tab.type("Memory in GiB", "19")
  tab.click("Save")
  expect copies_on(tab, "birch")[0] == "db #2" and meters(tab, "birch")[0] == "29 / 48 GiB"
  expect tab.texts(css(".services .rules"))[..2]
    == ["One per machine · Never with search", "One per machine · Never with db"]
  expect badges(tab)[1] == "Drains in 3 moves"
}

test "a rule that the board already breaks is refused, with the place" {
  tab = open_service("worker")
  pick_rival(tab, "search")
  expect refusal(tab) == "search #2 and worker #2 must stay apart, but would share elm."
}

test "a mistake in the form is explained, and changes nothing" {
  (field, typed, why) = each(
    ("Must keep running", "7", "The minimum for api is more than its copies."),
    ("Name", "redis", "The name redis is already in use."),
    ("Name", "  ", "A name can't be blank."),
    ("Processors in CPU", "6", "That would put birch 1 CPU over its capacity."),
    ("Memory in GiB", "4 GB", size_advice),
  )
  tab = open_service("api")
  tab.type(field, typed)
  expect refusal(tab) == why
  tab.click("Cancel")
  expect stored_text(tab) is none
}

test "saving an untouched form changes nothing, not even the color" {
  tab = open_service("redis")
  tab.click("Save")
  expect tab.is_disabled("Undo")
}

test "a form that's left open doesn't erase a rule that another tab adds meanwhile" {
  (tab, other) = (open_service("worker"), open_service("redis"))
  pick_rival(other, "worker")
  other.click("Save")
  name = each("worker", "jobs")
  tab.type("Name", name)
  tab.type("Copies", "4")
  tab.click("Save")
  expect tab.texts(css(".services .count"))[3] == "3 of 4 running, minimum 1"
  expect tab.texts(css(".services .rules"))[2..4]
    == ["Never with redis", "One per machine · Never with {name}"]
}

test "a form can't bring back a service that another tab has removed" {
  (tab, other) = (open_service("worker"), open_tab("/"))
  choose(other, "the worker service", "Remove")
  expect refusal(tab) == "The board has no worker."
}

test "a rule can be lifted in the form of either of its services" {
  tab = open_service(each("postgres", "search"))
  tab.press_in("Never on a machine with", "backspace")
  tab.click("Save")
  expect tab.texts(css(".services .rules"))[..2] == ["One per machine", "One per machine"]
}

test "a form that's left open doesn't put back an old minimum, or stop a copy that's been added" {
  (tab, other) = (open_service("worker"), open_service("worker"))
  other.type("Copies", "4")
  other.type("Must keep running", "4")
  other.click("At most one copy on a machine")
  other.click("Save")
  other.click("Place for me")
  tab.type("Name", "jobs")
  tab.click("Save")
  expect tab.texts(css(".services li:nth-child(4) :is(b, .count, .rules)"))
    == ["jobs", "4 of 4 running, minimum 4", "One per machine"]
}

test "a rival whose name is typed in full is saved, though it wasn't picked from the list" {
  tab = open_service("worker")
  tab.type("Never on a machine with", "redis")
  tab.press("tab")
  tab.click("Save")
  expect tab.texts(css(".services li:nth-child(4) .rules")) == ["Never with redis"]
}

test "whatever is left in a field is saved, or else the form stays open with it" {
  set_time_limit(120s)
  field = each(
    "Name",
    "Memory in GiB",
    "Processors in CPU",
    "Copies",
    "Must keep running",
    "Never on a machine with",
  )
  typed = each("2", "2.5", "red", " redis ")
  tab = open_service("worker")
  tab.type(field, typed)
  tab.press_in("Save", "enter")
  if tab.count(css("form")) == 0 {
    expect tab.has_text(css(".services li:nth-child(4)"), typed.trim())
  } else {
    expect tab.value(field) == typed and stored_text(tab) is none
  }
}

test "a rival that's picked and then taken off again isn't saved" {
  tab = open_service("worker")
  tab.type("Never on a machine with", "redis")
  for key in ["enter", "backspace"] { tab.press(key) }
  tab.press_in("Save", "enter")
  expect tab.count(css("form")) == 0 and tab.is_disabled("Undo")
}
