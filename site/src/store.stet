// The board, which is saved in the browser, and what follows from it.
import storage
import widgets/toasts
import ./board { Problem }
import ./cluster { Cluster }
import ./drain { attempt_drain }
import ./example { example_board }
import ./wording

live saved = storage.slot("drain-board", example_board())
live pausing = storage.slot("drain-may-pause", false)

pub live board = @saved.value
pub live cluster = @board.cluster
pub live unplaced = @cluster.unplaced()
pub live may_pause = @pausing.value

// There's an attempt for each machine, in the machines' order.
pub live attempts =
  List.filled_by(@cluster.machines.size, at => attempt_drain(@board, at, @may_pause))

pub fn set_may_pause(is_allowed: Bool) { @pausing.set(is_allowed) }

// Fails, and changes nothing, if the result would break a rule.
pub fn change(make_change: pure fn(edit Cluster) fails Problem) fails Problem {
  @saved.change(it => it = it.edited(make_change))
}

// The same, for a control that has no form in which to show a refusal.
pub fn change_or_explain(make_change: pure fn(edit Cluster) fails Problem) {
  change(make_change) catch problem { toasts.show(wording.problem(problem), kind: :warning) }
}
