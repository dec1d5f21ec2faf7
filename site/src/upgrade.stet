// Plans the upgrade of every waiting machine, a round at a time.
import ./board { Board }
import ./cluster { Cluster }
import ./drain { Attempt, attempt_drain }
import ./rounds { Round, next_round, waiting }

// `stuck` has an attempt for each machine that's still waiting after the last round.
pub data Upgrade { start: Cluster, rounds: List<Round>, stuck: List<Attempt> }

pub fn plan_upgrade(board: Board, may_pause: Bool) -> Upgrade {
  var now = copy board, rounds = List<Round>()
  while next_round(now, may_pause) is some(round) {
    now = round.after
    rounds.push(round)
  }

  stuck = waiting(now.cluster.machines).map(source => attempt_drain(now, source, may_pause))
  Upgrade { start: board.cluster, rounds, stuck }
}
