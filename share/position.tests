import ./music { notes_of, spell }

// Makes a move for whoever's turn it is.
pub fn take_turn(edit position: Position, action: Action) {
  move = Move { seat: position.turn() else panic("nobody is playing"), action }
  expect position.refusal(move) is none
  position.make(move)
}

// Lays notes that are written as in "C D E" on these steps, a turn at a time.
pub fn lay_all(edit position: Position, steps: [Int], letters: Str) {
  for i, note in notes_of(letters) { take_turn(edit position, :lay(steps[i], note)) }
}

// The sapling's trunk is steps 1 to 3, its left branch is 4 to 9, and its right is 10 to 15.
pub fn sapling_with(steps: [Int], letters: Str, runs: Int, players: Size = 2) -> Position {
  var position = Position(:sapling, players)
  lay_all(edit position, steps, letters)
  for _ in 0..runs { take_turn(edit position, :release) }
  position
}

test "turns go round the table, and skip anyone who has resigned" {
  var position = Position(:oak, 4)
  take_turn(edit position, :lay(1, :c))
  position.make(Move { seat: 2, action: :resign })
  expect position.turn() == 1
  take_turn(edit position, :release)
  expect position.turn() == 3
  take_turn(edit position, :resign)
  expect position.playing == [0, 1]
  expect position.refusal(Move { seat: 2, action: each(:release, :resign) }) == :not_playing
}

test "a note needs a bare step and its player's turn" {
  var position = Position(:oak, 2)
  take_turn(edit position, :lay(5, :c))
  expect position.refusal(Move { seat: 0, action: each(:lay(6, :d), :release) }) == :not_your_turn
  expect position.refusal(Move { seat: 1, action: :lay(5, :d) }) == :step_taken
  expect position.refusal(Move { seat: 1, action: :lay(each(-1, 0, 22), :d) }) == :no_such_step
}

test "each run's melody is kept as it sounded, and a new note restarts the count toward a draw" {
  var position = Position(:sapling, 2)
  lay_all(edit position, [1, 4, 10], "C D E")
  take_turn(edit position, :release)
  take_turn(edit position, :time_out)
  expect position.runs_in_a_row == 2
  take_turn(edit position, :lay(2, :a))
  take_turn(edit position, :release)
  expect position.melodies().map(melody => spell(melody)) == ["C D", "C E", "C A D"]
  expect position.runs_in_a_row == 1
}

test "no run repeats the last one's route, and a draw gives each route two runs" {
  var position = Position(each(Track.all), 2)
  routes = position.board.coming_runs().map(run => run.route)
  for _ in 0..runs_to_draw { take_turn(edit position, :release) }
  for i in 1..runs_to_draw { expect position.runs[i].route != position.runs[i - 1].route }
  for route in routes { expect position.runs.count(run => run.route == route) >= 2 }
}
