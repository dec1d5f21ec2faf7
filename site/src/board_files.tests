import json
import test_tabs { css, open_tab }
import ./support/clicking { open_file }
import ./support/fixtures { cluster_of, machine, service }
import ./support/reading { badges, copies_in_tray, copies_on }

with test_tabs

const by_hand = `
  {
    "services": {"api": {"needs": {"memory": 0.5, "processors": 1}, "copies": 2, "minimum": 1}},
    "machines": [{"name": "a", "capacity": {"memory": 8, "processors": 4}, "replicas": [{"service": "api", "number": 1}]}]
  }
  `

test "a downloaded board opens again after the board has been cleared" {
  tab = open_tab("/")
  before = tab.texts(css(".machine, .services"))
  tab.click("Board")
  tab.click("Download as a file")
  tab.click("start your own board")
  expect tab.is_visible("No machines yet")
  open_file(tab, tab.downloads()[0].body)
  expect tab.texts(css(".machine, .services")) == before
}

test "a file that's written by hand opens, and Undo brings back the old board" {
  tab = open_tab("/")
  open_file(tab, by_hand)
  expect copies_on(tab, "a") == ["api #1"] and copies_in_tray(tab) == ["api #2"]
  tab.click("Undo")
  expect badges(tab).size == 6
}

test "a bad file is refused with the reason, and the board stays" {
  (text, reason) = each(
    (by_hand.replace("0.5", "9"), "That would put a 1 GiB over its capacity."),
    (by_hand.replace("replicas", "replics"), "replics"),
    (
      by_hand.replace(`"number": 1}`, `"number": 1}, {"service": "api", "number": 1}`),
      "api #1 is placed twice.",
    ),
    (
      by_hand.replace(
        `"minimum": 1}`,
        `"minimum": 1}, "api": {"needs": {"memory": 1, "processors": 1}, "copies": 2, "minimum": 0}`,
      ),
      "It isn't a board",
    ),
    (by_hand.replace("]", ""), "It isn't a board"),
  )
  tab = open_tab("/")
  open_file(tab, text)
  expect tab.has_text(css(".toast"), reason) and badges(tab).size == 6
}

test "services that come without colors get different ones" {
  tab = open_tab("/")
  web = `"web": {"needs": {"memory": 1, "processors": 1}, "copies": 0, "minimum": 0}`
  open_file(tab, by_hand.replace(`"api": `, web + `, "api": `))
  expect tab.texts(css(".services [data-color='1'] b")) == ["api"]
}

test "names that a script left line breaks on don't break up the runbook" {
  tab = open_tab("/")
  spare = `{"name": "b\n", "capacity": {"memory": 8, "processors": 4}}`
  text = by_hand.replace(`"machines": [`, `"machines": [` + spare + ",")
  open_file(
    tab,
    text
      .replace(`"minimum": 1`, `"minimum": 1, "apart_from": ["api"]`)
      .replace(`"api"`, `"api\r\n"`),
  )
  tab.click("a: Drains in 1 move")
  tab.click("Copy runbook")
  expect tab.copied() == """
    # Draining a

    1. api #1 → b
       - Start on b. Once it's up, stop on a.
       - b reaches 0.5 / 8 GiB and 1 / 4 CPU
       - api keeps 1 running, minimum 1
    """
}

test "two names that differ only in their spaces are refused, from a file or a form" {
  set_time_limit(120s)
  twin = each("old oak ", "old  oak", "old\u{a0}oak", "\u{feff}old oak")
  services = ["old oak", twin].map(name => service(name, 1, 1))
  machines = ["old oak", twin].map(name => machine(name, 1, 1))
  tab = open_tab("/")
  (service_count, machine_count, form) =
    each((2, 1, none), (1, 2, none), (1, 1, some("Add machine")), (1, 1, some("Add service")))
  open_file(tab, json.encode(cluster_of(services[..service_count], machines[..machine_count])))
  if form is some(button) {
    tab.click(button)
    for (field, text) in [("Name", twin), ("Memory in GiB", "1"), ("Processors in CPU", "1")] {
      tab.type(field, text)
    }

    tab.press("enter")
  }

  expect tab.has_text(css("body"), "The name old oak is already in use.")
}
