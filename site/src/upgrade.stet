// Plans the upgrade of every waiting machine, a round at a time.
import ./board { Board }
import ./cluster { Cluster }
import ./drain { Attempt, attempt_drain }
import ./rounds { Round, next_round, waiting }
import ./safety

// `stuck` has an attempt for each machine that's still waiting after the last round.
pub data Upgrade { start: Cluster, rounds: List<Round>, stuck: List<Attempt> }

pub fn plan_upgrade(board: Board, may_pause: Bool) -> Upgrade {
  spec end = safety.board_after(board, result.rounds, result.rounds.size)
  claim identical(result.start, board.cluster)

  // Every waiting machine is in one round or is stuck, and no upgraded one is either.
  claim every at, machine in board.cluster.machines {
    result.rounds.count(it => it.drain.source == at) + result.stuck.count(it => it.source == at)
      == Int(not machine.is_upgraded)
  }

  claim are_the_rounds(result.rounds, board, may_pause)

  // The rest really are stuck, as things stand after the last round, and are in the board's order.
  claim every it in result.stuck { it.stuck is not none and identical(it.start, end.cluster) }
  claim every i in 1..result.stuck.size { result.stuck[i - 1].source < result.stuck[i].source }

  // However long the upgrade, it neither stops a replica for good nor starts one from the tray.
  claim safety.run_the_same_replicas(board.cluster.machines, end.cluster.machines)

  var now = copy board, rounds = List<Round>()
  while next_round(now, may_pause) is some(round) {
    invariant identical(now, safety.board_after(board, rounds, rounds.size))
    invariant now.cluster.machines.size == board.cluster.machines.size
    invariant every at, machine in board.cluster.machines {
      rounds.count(it => it.drain.source == at) + Int(not now.cluster.machines[at].is_upgraded)
        == Int(not machine.is_upgraded)
    }

    invariant every i, earlier in rounds {
      identical(next_round(safety.board_after(board, rounds, i), may_pause), some(earlier))
    }

    now = round.after
    rounds.push(round)
  }

  stuck = waiting(now.cluster.machines).map(source => attempt_drain(now, source, may_pause))
  Upgrade { start: board.cluster, rounds, stuck }
}

// Each round starts from the board that the last one left, and they go on for as long as they can.
spec fn are_the_rounds(rounds: [Round], board: Board, may_pause: Bool) -> Bool {
  next_round(safety.board_after(board, rounds, rounds.size), may_pause) is none
    and every i, round in rounds {
      identical(next_round(safety.board_after(board, rounds, i), may_pause), some(round))
    }
}

// Once the first of the rounds that were `shown` is recorded, the new rounds are the rest of them.
pub proof fn later_rounds_stay(board: Board, may_pause: Bool, shown: [Round], later: [Round]) {
  require are_the_rounds(shown, board, may_pause) and not shown.is_empty()
  require are_the_rounds(later, shown[0].after, may_pause)
  claim identical(later, shown[1..])

  rounds_agree(board, may_pause, shown, later, min(later.size, shown.size - 1))
}

proof fn rounds_agree(board: Board, may_pause: Bool, shown: [Round], later: [Round], count: Int) {
  require 0 <= count < shown.size and count <= later.size
  require are_the_rounds(shown, board, may_pause)
    and are_the_rounds(later, shown[0].after, may_pause)
  claim every i in 0..count { identical(later[i], shown[i + 1]) }

  if count > 0 { rounds_agree(board, may_pause, shown, later, count - 1) }
}
