import test_tabs { css, open_tab, wait }
import ./support/carrying { card, drag, heading, let_go, lift, tile }
import ./support/clicking { choose }
import ./support/reading { copies_in_tray, copies_on, meters }
import ./support/storing { stored_text }

with test_tabs

test "dragging one copy gives every machine a plan" {
  tab = open_tab("/")
  drag(tab, "redis #2", heading("cedar"))
  expect copies_on(tab, "hazel") == ["api #5", "gateway #3"]
  expect meters(tab, "cedar") == ["29 / 32 GiB", "7.5 / 12 CPU"]
  expect tab.is_visible("Plans found for 6 of 6 machines")
}

test "a drop that breaks a rule is refused, with the reason" {
  tab = open_tab("/")
  drag(tab, "postgres #1", heading("hazel"))
  expect tab.is_visible("That would put hazel 5 GiB over its capacity.")
  expect copies_on(tab, "alder")[0] == "postgres #1" and copies_on(tab, "hazel").size == 3
}

test "while a copy is held, each other machine says whether it fits, and Escape puts it back" {
  tab = open_tab("/")
  tab.press_in(css("[aria-label=hazel] li:first-child button"), "space")
  expect tab.texts(css(".welcome"))
    == ["clashes with redis #1", "fits here", "fits here", "2 GiB short", "2 GiB short"]
  tab.press("escape")
  expect tab.count(css(".welcome")) == 0 and stored_text(tab) is none
}

test "a rehearsal that interrupts a drag leaves no copy held" {
  tab = open_tab("/")
  tab.click("elm: Drains in 3 moves")
  tab.press_in("Move redis #2", "space")
  tab.press("j")
  wait(1s)
  expect tab.is_visible("Move 1 of 3: search #2 → hazel") and tab.count(css(".welcome")) == 0
  expect stored_text(tab) is none
}

test "a copy can be moved by the keys, and lands where its gap was" {
  tab = open_tab("/")
  tab.press_in("Move redis #2", "space")
  for key in ["right", "space"] { tab.press(key) }
  expect copies_on(tab, "hazel") == ["api #5", "redis #2", "gateway #3"]
}

test "the keys can't stop a copy by moving it to a tray that isn't shown" {
  tab = open_tab("/")
  tab.resize(600, 740)
  tab.click("alder: No plan found")
  tab.press_in("Move postgres #1", "space")
  tab.press("up")
  held = tab.bounding_box(tile("postgres #1"))
  expect tab.is_visible("Not placed") and held.overlaps(tab.bounding_box(css(".tray")))
  tab.press("space")
  expect copies_in_tray(tab) == ["postgres #1"]
}

test "a drag that Escape cancels changes nothing, and the mouse and the keys still move copies" {
  tab = open_tab("/")
  cards = css(".machine :is(h3, .reading, .tile, .verdict)")
  example = tab.texts(cards)
  lift(tab, "api #1")
  tab.point_at(card("birch"), 100.0, 30.0)
  expect tab.is_visible(css("[aria-label=birch] .welcome"))
  tab.press("escape")
  let_go(tab)
  expect copies_on(tab, "alder").has("api #1") and tab.is_disabled("Undo")

  drag(tab, "api #1", heading("birch"))
  expect copies_on(tab, "birch").has("api #1")
  tab.press_in("Move redis #2", "space")
  for key in ["right", "space"] { tab.press(key) }
  expect copies_on(tab, "hazel") == ["api #5", "redis #2", "gateway #3"]
  for _ in 0..2 { tab.click("Undo") }
  expect tab.texts(cards) == example and tab.is_disabled("Undo")
}

test "a closed machine says so to a copy that's held over it, and refuses it" {
  tab = open_tab("/")
  choose(tab, "cedar", "Close to new copies")
  lift(tab, "api #1")
  tab.point_at(card("cedar"), 100.0, 30.0)
  expect tab.texts(css("[aria-label=cedar] .welcome")) == ["closed"]
  let_go(tab)
  expect tab.is_visible("cedar is closed to new copies.") and copies_on(tab, "alder").has("api #1")
}

test "a click on a copy's handle lifts it, and a click on another copy puts it there" {
  tab = open_tab("/")
  tab.click("Move api #1")
  tab.click(tile("worker #1"))
  expect copies_on(tab, "birch") == ["postgres #2", "api #1", "worker #1", "api #2"]
}
