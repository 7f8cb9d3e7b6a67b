import ./music { spell }

fn coming_steps(track: Track) -> List<List<Int>> {
  board = Board(track)
  board.coming_runs().map(run => board.steps_on(run.route))
}

// Saved games are replayed on these tracks, so this also stops one from being changed.
test "the ball takes each of a track's routes in turn" {
  expect coming_steps(:sapling) == [[1, 2, 3, 4, 5, 6, 7, 8, 9], [1, 2, 3, 10, 11, 12, 13, 14, 15]]
  expect coming_steps(:oak) == [
    [1, 2, 3, 4, 5, 6, 10, 11, 12],
    [1, 2, 3, 7, 8, 9, 16, 17, 18],
    [1, 2, 3, 4, 5, 6, 13, 14, 15],
    [1, 2, 3, 7, 8, 9, 19, 20, 21],
  ]
  expect coming_steps(:brook) == [
    [1, 2, 3, 4, 5, 9, 10, 11, 12],
    [1, 2, 6, 7, 8, 13, 14, 15, 16],
    [1, 2, 3, 4, 5, 13, 14, 15, 16],
    [1, 2, 6, 7, 8, 17, 18, 19, 20],
  ]
}

test "a run flips the forks that it passed, and no others" {
  var board = Board(:oak)
  expect board.release().route == [0, 1, 3]
  expect board.branches[..3].map(branch => branch.exit)
    == [:fork(1, 2, :right), :fork(3, 4, :right), :fork(5, 6, :left)]
}

test "the ball sounds the notes on its route from the top, whenever they were laid" {
  var board = Board(:oak)
  expect board.coming_runs().all(run => run.melody.is_empty())
  board.lay(12, :a)
  board.lay(8, :g)
  board.lay(1, :c)
  board.lay(5, :e)
  expect board.coming_runs().map(run => spell(run.melody)) == ["C E A", "C G", "C E", "C G"]
  expect board.bare_steps().size == 17
}

test "a pecked note is fresh until the ball crosses its step, and a laid one never is" {
  var board = Board(:oak)
  for step in [1, 13] { board.lay(step, :c) }
  expect board.is_peckable(each(1, 13)) and not board.is_peckable(2)
  board.peck(1, :e)
  board.peck(13, :d)
  expect not board.is_peckable(each(1, 13)) and board.branches == Track.oak.branches()
  expect spell(board.release().melody) == "E" and board.fresh == [13]
  expect spell(board.release().melody) == "E" and board.fresh == [13]
  expect spell(board.release().melody) == "E D" and board.fresh == []
}
