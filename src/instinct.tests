import ../share/music { all_tunes, tune_of }
import ../share/position { lay_all, Move, Position, Seat, take_turn }
import ../share/track { Track }
import ./referee

test "the owl finishes its tune, and then releases the ball" {
  var position = Position(:oak, 2), rng = random.new(1)
  lay_all(edit position, [1, 3], "C E")
  expect choose(:owl, position.board, false, tune_of("C D E"), edit rng) == :lay(2, :d)
  lay_all(edit position, [2], "D")
  expect choose(:owl, position.board, false, tune_of("C D E"), edit rng) == :release
}

// `take_turn` fails the test at an illegal move.
fn winner_among(animals: [Animal], track: Track, seed: Int, has_woodpecker: Bool = false) -> Seat? {
  var rng = random.new(seed), position = Position(track, animals.size, has_woodpecker)
  tunes = rng.sample(all_tunes(), animals.size)
  loop {
    if referee.judge(position, tunes) is some(verdict) { return verdict.winner() }
    seat = position.turn() else panic("nobody is playing")
    has_peck = position.pecks_left(seat) > 0
    take_turn(edit position, choose(animals[seat], position.board, has_peck, tunes[seat], edit rng))
  }
}

test "animals play legal moves to the end of a game" (track: Track, seed: u16) {
  _ = winner_among(Animal.all, track, seed, has_woodpecker: each(false, true))
}

test "the owl usually beats the hedgehog, even going second" {
  winners = List.filled_by(40, seed => winner_among([:hedgehog, :owl], :oak, seed))
  expect winners.count(winner => winner == 1) >= 24
}

test "the owl pecks for its tune, unless the note is fresh or it has no peck" (seed: u16) {
  var position = Position(each(Track.all), 2, has_woodpecker: true), rng = random.new(seed)
  tune = tune_of("C E G")
  lay_all(edit position, [1, 2, 3], "C A G")
  expect choose(:owl, position.board, true, tune, edit rng) == :peck(2, :e)
  expect choose(:owl, position.board, false, tune, edit rng) is :lay(_, _)
  take_turn(edit position, :peck(2, :d))
  expect choose(:owl, position.board, true, tune, edit rng) is :lay(_, _)
}

// Releases the ball often enough to take every route.
fn would_sound(take position: Position, tune: Tune) -> Bool {
  earlier = position.runs.size
  for _ in 0..4 { take_turn(edit position, :release) }
  tune.times_heard(position.melodies()[earlier..]) > 0
}

// Whether it's a legal move for the first player, and puts the tune in a coming run.
fn makes_tune(take position: Position, action: Action, tune: Tune) -> Bool {
  if position.refusal(Move { seat: 0, action }) is not none { return false }
  take_turn(edit position, action)
  would_sound(position, tune)
}

// Some tracks are nearly bare and some are full, and some notes are fresh. It's the first's turn.
fn random_position(track: Track, edit rng: Rng) -> Position {
  var position = Position(track, 2, has_woodpecker: true)
  for _ in 0..rng.below(80) {
    (step, note) = (1 + rng.below(21), Note.all[rng.below(5)])
    action: Action = if rng.chance(0.1) { :peck(step, note) } else { :lay(step, note) }
    seat = position.turn() else panic("nobody is playing")
    if position.refusal(Move { seat, action }) is none { take_turn(edit position, action) }
  }

  if position.turn() == 1 { take_turn(edit position, :release) }
  position
}

test "the owl pecks just when that would put its tune in a coming run, and no lay would" {
  set_time_limit(2m)
  var rng = random.new(1), pecks_made = 0, pecks_saved = 0
  choices = List.filled_by(21, i => i + 1).flat_map(step => Note.all.map(note => (step, note)))
  for track in Track.all.repeat(100) {
    (position, tune) = (random_position(track, edit rng), all_tunes()[rng.below(60)])
    can_peck = not would_sound(position, tune)
      and choices.any(((step, note)) => makes_tune(position, :peck(step, note), tune))
    can_lay = choices.any(((step, note)) => makes_tune(position, :lay(step, note), tune))
    action = choose(:owl, position.board, position.pecks_left(0) > 0, tune, edit rng)
    expect (action is :peck(_, _)) == (can_peck and not can_lay)
    if can_peck {
      expect makes_tune(position, action, tune)
      if can_lay { pecks_saved += 1 } else { pecks_made += 1 }
    }
  }

  // The positions have to include both kinds, or they'd show little.
  expect pecks_made >= 20 and pecks_saved >= 20
}
