import ../../share/position { Action }

// Step 1 has a C, step 2 has a D that's fresh, and step 3 is bare.
fn sample_board() -> Board {
  var board = Board(:sapling)
  for step in [1, 2] { board.lay(step, :c) }
  board.peck(2, :d)
  board
}

test "a note on a bare step is a lay, and on a different note it's a peck" {
  board = sample_board()
  expect Choice { step: each(none, some(3)) }.plan(board) == :needs_note
  expect Choice { note: :e }.plan(board) == :needs_step
  expect Choice { step: 3, note: :e }.plan(board) == :lay(3, :e)
  expect Choice { step: 1, note: :e }.plan(board) == :peck(1, :e, :c)
  expect Choice { step: 1, note: :c }.plan(board) == :needs_different_note
}

test "a bare step can be picked, and with a peck so can a note that isn't fresh" {
  board = sample_board()
  expect [1, 2, 3].filter(step => can_pick(step, board, false)) == [3]
  expect [1, 2, 3].filter(step => can_pick(step, board, true)) == [1, 3]
}

test "a step is kept until someone lays on it or pecks it" {
  (action, is_kept) = each<(Action, Bool)>(
    (:release, true),
    (:lay(2, :c), true),
    (:lay(1, :c), false),
    (:peck(1, :c), false),
  )
  expect can_keep(1, sample_board(), true, [Move { seat: 1, action }]) == is_kept
}
