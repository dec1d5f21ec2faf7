// A plan's steps, as the runbook and the panel give them.
import test_tabs
import ./fixtures { crowded_pair }
import ./reading { open_board }

with test_tabs

test "a runbook warns of an outage, and ends by starting the copies that it paused" {
  tab = open_board(crowded_pair(), may_pause: true)
  tab.click("oak: Drains by pausing 2 copies")
  tab.click("Copy runbook")
  expect tab.copied() == """
    # Draining oak

    1. Pause db #1
       - No machine can take it at this point, so stop it on oak.
       - db keeps 1 running, minimum 1
    2. Pause batch #1
       - No machine can take it at this point, so stop it on oak.
       - batch is down until oak is back
    3. web #1 → pine
       - Start on pine. Once it's up, stop on oak.
       - pine reaches 10 / 12 GiB and 3 / 4 CPU
       - web keeps 1 running, minimum 1

    ## Once oak is back

    4. Start db #1 on oak
       - oak reaches 8 / 16 GiB and 2 / 8 CPU
       - db is back to 2 running
    5. Start batch #1 on oak
       - oak reaches 14 / 16 GiB and 3 / 8 CPU
       - batch is back to 1 running
    """
}
