import test_tabs { css, open_tab }
import ./support/fixtures { cluster_of, crowded_pair, machine, service }
import ./support/opening { open_board }

with test_tabs

test "a badge opens the ordered moves, with the load and the count at each" {
  tab = open_tab("/")
  tab.click("elm: Drains in 3 moves")
  expect tab.texts(css(".move b")) == ["search #2 → hazel", "worker #2 → maple", "api #4 → cedar"]
  expect tab.texts(css(".move span"))[0] == "Start on hazel. Once it's up, stop on elm."
  expect tab.texts(css(".move small")) == [
    "hazel reaches 29 / 32 GiB and 7.5 / 12 CPU",
    "search keeps 2 running, minimum 2",
    "maple reaches 16 / 16 GiB and 8 / 8 CPU",
    "worker keeps 3 running, minimum 1",
    "cedar reaches 25 / 32 GiB and 8.5 / 12 CPU",
    "api keeps 6 running, minimum 4",
  ]
}

test "the panel lists the restarts, numbered on from the moves" {
  tab = open_board(crowded_pair(), may_pause: true)
  tab.click("oak: Drains by pausing 2 copies")
  expect tab.texts(css(".panel h3")) == ["Moves, in order", "Once oak is back"]
  expect tab.texts(css(".panel li b")) == [
    "Pause db #1",
    "Pause batch #1",
    "web #1 → pine",
    "Start db #1 on oak",
    "Start batch #1 on oak",
  ]
  expect tab.attribute(css("ol:has(.restart)"), "start") == "4"
  expect tab.texts(css(".restart small")) == [
    "oak reaches 8 / 16 GiB and 2 / 8 CPU",
    "db is back to 2 running",
    "oak reaches 14 / 16 GiB and 3 / 8 CPU",
    "batch is back to 1 running",
  ]
}

test "a failed attempt has no restarts, though it paused copies" {
  tab = open_board(crowded_pair(pine_memory: 9), may_pause: true)
  tab.click("oak: No plan found")
  expect tab.texts(css(".panel li b")) == ["Pause db #1", "Pause batch #1"]
  expect tab.texts(css(".stuck b")) == ["web #1"]
  expect not tab.is_visible("Once oak is back") and not tab.is_visible("Copy runbook")
}

test "only the pause that stops a service's last copy is a warning" {
  lone =
    cluster_of([service("job", 6, 1, copies: 2)], [machine("oak", 16, 8, ["job #1", "job #2"])])
  tab = open_board(lone, may_pause: true)
  tab.click("oak: Drains by pausing 2 copies")
  expect tab.texts(css(".panel li b, .panel li small")) == [
    "Pause job #1",
    "job keeps 1 running, minimum 0",
    "Pause job #2",
    "job is down until oak is back",
    "Start job #1 on oak",
    "oak reaches 6 / 16 GiB and 1 / 8 CPU",
    "job is back to 1 running",
    "Start job #2 on oak",
    "oak reaches 12 / 16 GiB and 2 / 8 CPU",
    "job is back to 2 running",
  ]
  expect tab.texts(css(".panel .warning")) == ["job is down until oak is back"]
}
