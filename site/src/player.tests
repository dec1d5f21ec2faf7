import test_tabs { BrowserTab, css, open_tab, wait }
import ./support/clicking { choose }
import ./support/reading { caption, copies_on, meters }

with test_tabs

fn open_elm() -> BrowserTab {
  tab = open_tab("/")
  tab.click("elm: Drains in 3 moves")
  tab
}

test "during a move, the copy is on both machines and in both meters" {
  tab = open_elm()
  tab.click("Step forward")
  expect caption(tab) == "Move 1 of 3: search #2 → hazel"
  expect tab.texts(css("[aria-label=elm] [data-role=leaving] b")) == ["search #2"]
  expect tab.texts(css("[aria-label=hazel] [data-role=starting] b")) == ["search #2"]
  expect meters(tab, "elm") == ["26 / 32 GiB", "9 / 12 CPU"]
  expect meters(tab, "hazel") == ["29 / 32 GiB", "7.5 / 12 CPU"]
  expect tab.attribute(css("[aria-label=hazel] .meter:first-of-type .moving"), "style")
    == "width: 50%;"

  tab.click("Step forward")
  expect copies_on(tab, "elm") == ["worker #2", "api #4"]
}

test "a rehearsal plays to an empty machine, and leaves the board as it was" {
  tab = open_elm()
  tab.click("Rehearse")
  wait(7s)
  expect caption(tab) == "elm would be empty" and copies_on(tab, "elm").is_empty()
  tab.click("Step forward")
  tab.click("Step back")
  expect caption(tab) == "Move 3 of 3: api #4 → cedar"
  tab.click("Back to the board")
  expect copies_on(tab, "elm") == ["search #2", "worker #2", "api #4"]
}

test "holding a rehearsal, or picking a move, stops it there" {
  tab = open_elm()
  tab.click("Rehearse")
  wait(3s)
  tab.click(each("Hold", css(".moves li:nth-child(2) button")))
  wait(10s)
  expect caption(tab) == "Move 2 of 3: worker #2 → maple"
}

test "a rehearsal doesn't run on into another machine's plan" {
  tab = open_elm()
  tab.click("Rehearse")
  tab.click("maple: Drains in 2 moves")
  wait(10s)
  expect caption(tab) == "Plans found for 4 of 6 machines"
}

test "the board marks each copy that would get stuck" {
  expect open_tab("/").texts(css("[data-role=stuck] b")) == ["postgres #1", "postgres #2"]
}

test "a rehearsal shows a paused copy in the tray, and takes it out again" {
  tab = open_tab("/")
  tab.click("Let spare copies pause")
  tab.click("birch: Drains by pausing 1 copy")
  tab.click("Step forward")
  expect tab.texts(css("[data-role=pausing] b")) == ["postgres #2"]
  tab.click("Step forward")
  expect tab.has_text(css(".tray"), "postgres #2")
  tab.click("Back to the board")
  expect not tab.has_text(css(".tray"), "postgres #2")
}

test "a change to the board stops a rehearsal, and rewinds the new plan" {
  tab = open_tab("/")
  choose(tab, "maple", "Add another of this size")
  tab.click("elm: Drains in 3 moves")
  tab.click("Rehearse")
  tab.click("Undo")
  wait(3s)
  expect caption(tab) == "Plans found for 4 of 6 machines" and tab.is_visible("Draining elm")
}

test "a change from another tab rewinds a rehearsal" {
  (tab, other) = (open_tab("/"), open_tab("/"))
  tab.click("elm: Drains in 3 moves")
  tab.type("Progress", "2")
  choose(other, "hazel", "Remove")
  expect copies_on(tab, "elm").size == 3 and tab.texts(css(".outcome")) == ["No plan found"]
}
