import ../share/music { all_tunes, tune_of }
import ../share/position { lay_all, Position, Seat, take_turn }
import ../share/track { Track }
import ./referee

test "the owl finishes its tune, and then releases the ball" {
  var position = Position(:oak, 2), rng = random.new(1)
  lay_all(edit position, [1, 3], "C E")
  expect choose(:owl, position.board, tune_of("C D E"), edit rng) == :lay(2, :d)
  lay_all(edit position, [2], "D")
  expect choose(:owl, position.board, tune_of("C D E"), edit rng) == :release
}

// `take_turn` fails the test at an illegal move.
fn winner_among(animals: [Animal], track: Track, seed: Int) -> Seat? {
  var rng = random.new(seed), position = Position(track, animals.size)
  tunes = rng.sample(all_tunes(), animals.size)
  loop {
    if referee.judge(position, tunes) is some(verdict) { return verdict.winner() }
    seat = position.turn() else panic("nobody is playing")
    take_turn(edit position, choose(animals[seat], position.board, tunes[seat], edit rng))
  }
}

test "animals play legal moves to the end of a game" (track: Track, seed: u16) {
  _ = winner_among(Animal.all, track, seed)
}

test "the owl usually beats the hedgehog, even going second" {
  winners = List.filled_by(40, seed => winner_among([:hedgehog, :owl], :oak, seed))
  expect winners.count(winner => winner == 1) >= 24
}
