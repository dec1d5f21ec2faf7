// A rehearsal mustn't pass for the real board.
import test_tabs { css }
import ./cluster { Cluster }
import ./fixtures { cluster_of, machine, service }
import ./reading { choose_round, upgraded }
import ./sight { Screen, open_screen }

with test_tabs

const notice = "This is a rehearsal. Your board hasn't changed."

fn shows_notice(screen: Screen) -> Bool {
  screen.shows("p", text: notice) and screen.shows("button", text: "Back to the board")
}

fn twelve_machines() -> Cluster {
  cluster_of(
    [service("web", 1, 0.25, copies: 12, minimum: 1)],
    List.filled_by(12, i => machine("n{i}", 16, 8, ["web #{i + 1}"])),
  )
}

test "a round's rehearsal still says what it is once the machines are scrolled to the end" {
  (width, height) = each((1280, 800), (390, 844))
  screen = open_screen(twelve_machines(), width, height)
  tab = screen.tab
  tab.click("Plan the upgrade")
  choose_round(tab, "Round 8: n7")
  tab.scroll_by(css(".scroller"), 0.0, 9000.0)
  expect screen.shows("[aria-label=n11] h3")
  expect shows_notice(screen) and upgraded(tab).size == 7
  tab.click("Back to the board")
  expect upgraded(tab).is_empty() and not tab.is_visible(notice)
}

test "a badge's rehearsal says what it is at each step" {
  (width, height) = each((1280, 800), (390, 844))
  screen = open_screen(twelve_machines(), width, height)
  screen.tab.click("n11: Drains in 1 move")
  screen.tab.click("Step forward")
  expect shows_notice(screen) and screen.shows("#moving-copy")
  screen.tab.click("Step forward")
  expect shows_notice(screen)
}
