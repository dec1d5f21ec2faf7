import test_tabs { css, open_tab }
import ./support/fixtures { roomy_pair }
import ./support/opening { open_board }

with test_tabs

test "a failed attempt names the stuck copy and each refusal, and allows that a plan may exist" {
  tab = open_tab("/")
  tab.click("alder: No plan found")
  expect tab.texts(css(".stuck b")) == ["postgres #1"]
  expect tab.texts(css(".refusals dt")) == ["birch", "cedar", "elm", "hazel", "maple"]
  expect tab.texts(css(".refusals dd")) == [
    "clashes with postgres #2, 10 GiB short, 1 CPU short",
    "clashes with search #1, 13 GiB short",
    "clashes with search #2, 18 GiB short, 1 CPU short",
    "5 GiB short",
    "18 GiB short, 1 CPU short",
  ]
  expect tab.has_text(css(".panel"), "A plan may still exist.")
}

test "a service that's below its minimum blocks a drain, though there's room" {
  var short = roomy_pair()
  short.services["web"].copies = 2
  short.services["web"].minimum = 2
  tab = open_board(short)
  tab.click("oak: No plan found")
  expect tab.texts(css(".stuck p"))
    == ["This copy can't be stopped: web has only 1 running, and its minimum is 2."]
}

test "an open plan follows the switch, and shows a pause as one" {
  tab = open_tab("/")
  tab.click("birch: No plan found")
  tab.click("Let spare copies pause")
  expect tab.texts(css(".move b"))[0] == "Pause postgres #2"
  expect tab.texts(css(".move small"))[0] == "postgres keeps 1 running, minimum 1"
}

test "closing a plan gives the focus back to its badge" {
  tab = open_tab("/")
  tab.click("elm: Drains in 3 moves")
  expect tab.is_focused(css("#plan-title")) and tab.is_visible("Draining elm")
  tab.click(each("Close the plan", "elm: Drains in 3 moves"))
  expect tab.is_focused("elm: Drains in 3 moves") and not tab.is_visible("Draining elm")
}

test "on a phone, every machine's refusal can be read" {
  tab = open_tab("/")
  tab.resize(360, 640)
  tab.click("alder: No plan found")
  list = tab.bounding_box(css(".refusals"))
  expect tab.bounding_boxes(css(".refusals dd")).count(it => it.overlaps(list)) == 5
}
