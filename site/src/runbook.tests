import test_tabs { css, open_tab }
import ./support/clicking { copied_runbook }
import ./support/fixtures { crowded_pair, db_pair, roomy_pair }
import ./support/opening { open_board, open_upgrade }
import ./support/reading { round_outcomes }

with test_tabs

test "a runbook warns of an outage, and ends by starting the copies that it paused" {
  tab = open_board(crowded_pair(), may_pause: true)
  tab.click("oak: Drains by pausing 2 copies")
  tab.click("Copy runbook")
  expect tab.copied() == """
    # Draining oak

    1. Pause db #1
       - No machine can take it at this point, so stop it on oak.
       - db keeps 1 running, minimum 1
    2. Pause batch #1
       - No machine can take it at this point, so stop it on oak.
       - batch is down until oak is back
    3. web #1 → pine
       - Start on pine. Once it's up, stop on oak.
       - pine reaches 10 / 12 GiB and 3 / 4 CPU
       - web keeps 1 running, minimum 1

    ## Once oak is back

    4. Start db #1 on oak
       - oak reaches 8 / 16 GiB and 2 / 8 CPU
       - db is back to 2 running
    5. Start batch #1 on oak
       - oak reaches 14 / 16 GiB and 3 / 8 CPU
       - batch is back to 1 running
    """
}

test "a plan that pauses nothing ends with its last move" {
  tab = open_board(roomy_pair(), may_pause: each(false, true))
  tab.click("oak: Drains in 1 move")
  expect tab.texts(css(".panel h3")) == ["Moves, in order"]
  tab.click("Copy runbook")
  expect tab.copied() == """
    # Draining oak

    1. web #1 → pine
       - Start on pine. Once it's up, stop on oak.
       - pine reaches 2 / 12 GiB and 1 / 4 CPU
       - web keeps 1 running, minimum 1
    """
}

test "the runbook lists the plan's moves in order" {
  tab = open_tab("/")
  tab.click("maple: Drains in 2 moves")
  tab.click("Copy runbook")
  expect tab.copied() == """
    # Draining maple

    1. worker #3 → elm
       - Start on elm. Once it's up, stop on maple.
       - elm reaches 32 / 32 GiB and 12 / 12 CPU
       - worker keeps 3 running, minimum 1
    2. api #6 → cedar
       - Start on cedar. Once it's up, stop on maple.
       - cedar reaches 25 / 32 GiB and 8.5 / 12 CPU
       - api keeps 6 running, minimum 4
    """
}

test "an upgrade's runbook has each round's moves, its upgrade and its restarts" {
  tab = open_upgrade(db_pair(), may_pause: true)
  expect round_outcomes(tab) == ["Drains by pausing 1 copy", "Drains by pausing 1 copy"]
  expect copied_runbook(tab) == """
    # Upgrade plan

    Rounds found for 2 of 2 waiting machines

    ## Round 1: oak

    1. Pause db #1
       - No machine can take it at this point, so stop it on oak.
       - db keeps 1 running, minimum 1
    2. web #1 → pine
       - Start on pine. Once it's up, stop on oak.
       - pine reaches 10 / 12 GiB and 3 / 4 CPU
       - web keeps 1 running, minimum 1
    3. Upgrade oak
       - Close it, upgrade it and reopen it.

    ### Once oak is back

    4. Start db #1 on oak
       - oak reaches 8 / 16 GiB and 2 / 8 CPU
       - db is back to 2 running

    ## Round 2: pine

    1. Pause db #2
       - No machine can take it at this point, so stop it on pine.
       - db keeps 1 running, minimum 1
    2. web #1 → oak
       - Start on oak. Once it's up, stop on pine.
       - oak reaches 10 / 16 GiB and 3 / 8 CPU
       - web keeps 1 running, minimum 1
    3. Upgrade pine
       - Close it, upgrade it and reopen it.

    ### Once pine is back

    4. Start db #2 on pine
       - pine reaches 8 / 12 GiB and 2 / 4 CPU
       - db is back to 2 running
    """
}
