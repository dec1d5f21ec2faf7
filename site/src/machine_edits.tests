import ./support/fixtures { half_placed_board, machine, replica }

test "a machine can be renamed and resized, but not below what it holds" {
  renamed = half_placed_board()
    .edited(it => set_machine(edit it, "a", "z", Resources { memory: 4, processors: 2 }))
  expect renamed.cluster.machines[0] == machine("z", 4, 2, ["api #4", "api #1"])
  tiny = Resources { memory: 3, processors: 2 }
  expect half_placed_board()
    .edited(it => set_machine(edit it, "a", "a", tiny)) fails :over_capacity("a", :memory, 1000)
  expect half_placed_board().edited(it => set_machine(edit it, none, "a", tiny)) fails :name_taken(
    "a"
  )
  expect half_placed_board().edited(it => set_machine(edit it, "gone", "d", tiny)) fails :unknown(
    "gone"
  )
}

test "removing a machine leaves its copies unplaced" {
  expect half_placed_board()
    .edited(it => remove_machine(edit it, "b")).cluster
    .unplaced()
    .has(replica("db #2"))
}
