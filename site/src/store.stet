// The board, which is saved in the browser, and what follows from it.
import storage
import extra/undo
import widgets/toasts
import ./board { Board, Problem }
import ./cluster { Cluster }
import ./drain { attempt_drain }
import ./example { example_board }
import ./machine_edits
import ./unreadable { board_key }
import ./wording

const example_cluster = example_board().cluster

pub var history = undo.History<Board>.new(max_steps: 200)

// Earlier versions of the page saved the board here. It's shown until the first change is saved.
live earlier = storage.slot(board_key, example_board())

// The `:unsent` area outlasts a crash of the browser. Once another tab has changed the board, an
// Undo here would erase that tab's work.
live saved =
  storage.slot(board_key, @earlier.value, area: :unsent, on.outside_change: @history.clear())

live pausing = storage.slot("drain-may-pause", false)

pub live board = @saved.value
pub live cluster = @board.cluster
pub live is_example = @cluster == example_cluster
pub live is_unreadable = @saved.is_unreadable or (@saved.found is none and @earlier.is_unreadable)
pub live may_pause = @pausing.value

// There's an attempt for each machine, in the machines' order.
pub live attempts =
  List.filled_by(@cluster.machines.size, at => attempt_drain(@board, at, @may_pause))

pub fn set_may_pause(is_allowed: Bool) { @pausing.set(is_allowed) }

// Fails, and changes nothing, if the result would break a rule.
pub fn change(make_change: pure fn(edit Cluster) fails Problem) fails Problem {
  unreadable.renew_if_repeated()
  before = @saved.change(it => {
    edited = it.edited(make_change)
    replace(edit it, edited)
  })

  if before != @board { @history.record(before) }
}

// The same, for a control that has no form in which to show a refusal.
pub fn change_or_explain(make_change: pure fn(edit Cluster) fails Problem) {
  change(make_change) catch problem { explain(problem) }
}

pub fn set_closed(machine: Str, is_closed: Bool) {
  change_or_explain(it => machine_edits.set_closed(edit it, machine, is_closed))
}

pub fn clear() { change_or_explain(it => it = Cluster.empty()) }

pub fn load_example() { change_or_explain(it => it = example_cluster) }

// Nobody is asked before this, so it mustn't clear a board that has taken the example's place.
pub fn leave_example() {
  change_or_explain(it => {
    if it != example_cluster { fail Problem.out_of_date }
    it = Cluster.empty()
  })
}

pub fn undo_change() {
  var shown = copy @board
  if @history.undo(edit shown) { restore(shown) }
}

pub fn redo_change() {
  var shown = copy @board
  if @history.redo(edit shown) { restore(shown) }
}

// A tab that was frozen hasn't heard of the others' changes, so its history may be out of date.
fn restore(version: Board) {
  seen = copy @board
  unreadable.renew_if_repeated()
  @saved.change(it => {
    if it != seen { fail Problem.out_of_date }
    it = copy version
  }) catch problem {
    explain(problem)
  }
}

fn explain(problem: Problem) { toasts.show(wording.problem(problem), kind: :warning) }
