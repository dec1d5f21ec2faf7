// The board that the page shows, and what follows from it.
import ./drain { attempt_drain }
import ./example { example_board }

pub live board = example_board()
pub live cluster = @board.cluster
pub var may_pause = false

// There's an attempt for each machine, in the machines' order.
pub live attempts =
  List.filled_by(@cluster.machines.size, at => attempt_drain(@board, at, @may_pause))

pub fn set_may_pause(is_allowed: Bool) { @may_pause = is_allowed }
