import ./music { tune_of }
import ./position { lay_all, sapling_with, take_turn }

const mine = Tune { first: :c, second: :e, third: :g }

test "a first sounding plays my tune, and a second wins" {
  expect forecast(sapling_with([], "", 0), mine) is none
  expect forecast(sapling_with([1, 2, 3], "C E G", 0), mine) == :plays_tune
  expect forecast(sapling_with([1, 2, 3], "C E G", 1), mine) == :wins
  expect forecast(sapling_with([1, 2, 3, 4, 5, 6], "C E G C E G", 0), mine) == :wins
}

test "only the very next run counts" {
  expect forecast(sapling_with([1, 2, 4], "C E G", 1), mine) is none
  expect forecast(sapling_with([1, 2, 4], "C E G", 2), mine) == :wins
}

test "a win isn't promised if another tune would sound twice first" {
  position = sapling_with([1, 2, 3, 4, 10], "A C E G G", 1)
  expect forecast(position, mine) == :plays_tune
  expect forecast(position, tune_of("A C E")) == :wins

  // D A G hasn't sounded, but would get there within the one run.
  var doubled = sapling_with([4, 5, 6], "C E G", 1)
  lay_all(edit doubled, [1, 2, 3, 10, 11, 12, 13, 14, 15], "D A G D A G C E G")
  expect forecast(doubled, mine) == :plays_tune
}

test "a tune that would sound only once before mine, or twice after it, casts no doubt" {
  expect forecast(sapling_with([4, 5, 6, 10, 11, 12, 13], "C E G A C E G", 1), mine) == :wins
  expect forecast(sapling_with([1, 2, 3, 4, 10], "C E G A A", 1), mine) == :wins
}

test "nor does one that has already sounded twice, or three notes that can't be a tune" {
  expect forecast(sapling_with([1, 2, 3, 4], "A C E G", 2), mine) == :wins
  expect forecast(sapling_with([1, 2, 3, 4, 10], each("C C E G G", "E C E G G"), 1), mine) == :wins
}

test "the run that would otherwise be a draw can win" {
  var position = Position(:oak, 2)
  lay_all(edit position, [19, 20, 21], "C E G")
  for _ in 0..7 { take_turn(edit position, :release) }
  expect forecast(position, mine) == :wins
}
