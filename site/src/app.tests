import test_tabs { css, open_tab }
import ./reading { badges, choose, copies_on, meters }

with test_tabs

test "the first visit shows an example, with a badge on every machine" {
  tab = open_tab("/")
  expect tab.is_visible("Plans found for 4 of 6 machines")
  expect badges(tab) == [
    "No plan found", "No plan found", "Drains in 3 moves", "Drains in 3 moves", "Drains in 3 moves",
    "Drains in 2 moves",
  ]
}

test "a machine shows its copies, and what they add up to" {
  tab = open_tab("/")
  expect copies_on(tab, "alder") == ["postgres #1", "redis #1", "api #1", "gateway #1"]
  expect meters(tab, "alder") == ["37 / 64 GiB", "7.5 / 16 CPU"]
  (meter, width) = each((1, "37.5%"), (2, "25%"))
  first_piece = css("[aria-label=alder] .meter:nth-of-type({meter}) .track span:first-child")
  expect tab.attribute(first_piece, "style") == "width: {width};"
}

test "a plan that pauses a copy is offered only once that's allowed, and says so" {
  tab = open_tab("/")
  tab.click("Let spare copies pause")
  expect tab.is_visible("Plans found for 6 of 6 machines")
  expect badges(tab)[1..3] == ["Drains by pausing 1 copy", "Drains in 3 moves"]
}

test "the board, the tray and a plan all fit a phone" {
  tab = open_tab("/")
  tab.resize(360, 740)
  choose(tab, "maple", "Remove")
  expect not tab.overflows_horizontally(css("html"))
  tab.click("alder: No plan found")
  expect not tab.overflows_horizontally(css("html"))
  expect tab.bounding_box(css("#plan-title")).y < 740.0
}
