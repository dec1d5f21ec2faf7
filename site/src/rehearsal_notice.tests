import random
import test_tabs { css }
import ./cluster { Cluster }
import ./support/clicking { choose_round }
import ./support/fixtures { cloud_name, cluster_of, machine, service, twelve_machines }
import ./support/reading { upgraded }
import ./support/sight { Screen, open_screen }

with test_tabs

const notice = "This is a rehearsal. Your board hasn't changed."

fn shows_notice(screen: Screen) -> Bool {
  screen.shows("p", text: notice) and screen.shows("button", text: "Back to the board")
}

test "a round's rehearsal still says what it is once the machines are scrolled to the end" {
  (width, height) = each((1280, 800), (390, 844))
  screen = open_screen(twelve_machines(), width, height)
  tab = screen.tab
  tab.click("Plan the upgrade")
  choose_round(tab, "Round 8: n7")
  tab.scroll_by(css(".scroller"), 0.0, 9000.0)
  expect screen.shows("[aria-label=n11] h3")
  expect shows_notice(screen) and upgraded(tab).size == 7
  tab.click("Back to the board")
  expect upgraded(tab).is_empty() and not tab.is_visible(notice)
}

test "a badge's rehearsal says what it is at each step" {
  (width, height) = each((1280, 800), (390, 844))
  screen = open_screen(twelve_machines(), width, height)
  screen.tab.click("n11: Drains in 1 move")
  screen.tab.click("Step forward")
  expect shows_notice(screen) and screen.shows("#moving-copy")
  screen.tab.click("Step forward")
  expect shows_notice(screen)
}

// The first machine's plan has a pause, moves to machines here and there, and a stop.
fn scattering_board(edit dice: random.Rng) -> Cluster {
  services = [
    service("db", 32, 1),
    service("web", 2, 1, copies: 3),
    service("logs", 1, 1, is_ticked: true),
  ]
  var machines = List.filled_by(9, i => machine(cloud_name(i), 1, 8))
  for _ in 0..3 { machines[dice.below(9)].capacity.memory += 2 }
  source = machine("oak", 64, 8, ["db #1", "web #1", "web #2", "web #3", "logs #1"])
  machines.insert(dice.below(10), source)
  cluster_of(services, machines)
}

test "in every scene, at any scroll, a rehearsal says what it is and doesn't hide the moving copy" {
  set_time_limit(120s)
  (width, height) = each((1280, 800), (900, 450), (390, 844), (360, 640))
  var dice = random.new(width)
  screen = open_screen(scattering_board(edit dice), width, height, has_touch: width < 400)
  tab = screen.tab
  tab.click("Let spare copies pause")
  for is_round in [false, true] {
    if is_round {
      tab.click("Plan the upgrade")
      choose_round(tab, "Round 10: oak")
    } else {
      tab.click("oak: Drains by pausing 1 copy")
    }

    for step in 1..=5 {
      tab.click(css(".moves li:nth-child({step}) button"))
      expect shows_notice(screen) and screen.shows("#moving-copy")
      moving = tab.bounding_box(css("#moving-copy"))
      for part in [css("p", text: notice), "Back to the board"] {
        expect not tab.bounding_box(part).overlaps(moving)
      }

      tab.scroll_by(css(".scroller"), 0.0, dice.float() * 4000.0 - 2000.0)
      expect shows_notice(screen)
    }

    tab.press("j")
    expect tab.is_visible("oak would be empty") and shows_notice(screen)
    tab.click("Close the plan")
    expect not tab.is_visible(notice)
  }
}
