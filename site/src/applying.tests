import ./drain { attempt_drain }
import ./machine_edits { remove_machine }
import ./support/fixtures { half_placed_board }

test "a plan can't be carried out on a board that has changed" {
  plan = attempt_drain(half_placed_board(), 0, false)
  changed = half_placed_board().edited(it => remove_machine(edit it, "c"))
  expect changed.edited(it => carry_out(edit it, plan)) fails :out_of_date
}
