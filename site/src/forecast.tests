import ./board { Board }
import ./drain { attempt_drain }
import ./support/sketches { Sketch, Variety, seeded_board }

// Returns the forecasts, once each has been compared with a real attempt.
fn checked_forecasts(board: Board, may_pause: Bool) -> List<Int?> {
  forecasts = forecast_pauses(board.cluster, may_pause)
  expect forecasts == List<Int?>.filled_by(board.cluster.machines.size, source => {
    attempt = attempt_drain(board, source, may_pause)
    if attempt.stuck is none { attempt.paused().size } else { none }
  })

  forecasts
}

test "a forecast says what an attempt would" (sketch: Sketch, may_pause: Bool) {
  _ = checked_forecasts(sketch.board(), may_pause)
}

test "forecasts are right on boards of every size, about few pauses, many, and getting stuck" {
  set_time_limit(120s)
  variety = each(Variety.marked, Variety.ticked)
  var seen = Set<Int?>()
  for seed in 0..2000 {
    for forecast in checked_forecasts(seeded_board(seed, variety), seed % 4 > 0) {
      _ = seen.add(forecast)
    }
  }

  expect seen.has(none) and seen.has(0) and seen.has(1) and seen.has(10)
}
