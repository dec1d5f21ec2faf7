// A board with no ticked service gets what it got before services could stop with their machines.
import codec
import sha256
import ./board { Board }
import ./drain { attempt_drain }
import ./remedies { find_remedies, find_upgrade_remedies }
import ./runbook { drain_runbook, upgrade_runbook }
import ./upgrade { plan_upgrade }
import ./wording
import ./support/sketches { seeded_board }

// The board's badges, stuck copies, suggestions and runbooks, as the page words them.
fn advice(board: Board, may_pause: Bool) -> Text {
  var lines = List<Text>()
  for source in 0..board.cluster.machines.size {
    attempt = attempt_drain(board, source, may_pause)
    lines.push(wording.badge(attempt))
    if attempt.is_offered() { lines.push(drain_runbook(attempt)) }
    stuck = attempt.stuck else continue
    lines.push(stuck.replica.label())
    lines.push(wording.stuck_reason(stuck, attempt.moves.size, attempt.start))
    lines.append(find_remedies(board, source, may_pause).map(wording.remedy))
  }

  plan = plan_upgrade(board, may_pause)
  if not plan.rounds.is_empty() { lines.push(upgrade_runbook(plan)) }
  lines.append(find_upgrade_remedies(board, plan, may_pause).map(wording.remedy))
  lines.join("\n")
}

// The digest was taken from the page as it was then. Change it only if the advice is meant to
// change.
test "300 boards with no ticks get the same plans, suggestions and runbooks as before" {
  set_time_limit(120s)
  var all = ""
  for seed in 0..300 {
    board = seeded_board(seed, :marked)
    for may_pause in [false, true] { all.add(advice(board, may_pause)) }
  }

  expect codec.hex(sha256.sha256(all))
    == "b849419421bc03c6dd69bca978844a3cdbf7e5d1eb80b14ef0db031b682f2ab3"
}
