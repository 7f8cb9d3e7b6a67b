import random
import ../share/music { all_tunes, tune_of }
import ../share/position { lay_all, sapling_with, take_turn }
import ../share/track { Track }

fn verdict(position: Position, tunes: [Str]) -> Verdict? {
  judge(position, tunes.map(letters => tune_of(letters)))
}

test "a tune wins at its second sounding, across bare steps and a fork" {
  expect verdict(sapling_with([1, 4, 9], "C D E", each(0, 1, 2)), ["A G E", "C D E"]) is none
  expect verdict(sapling_with([1, 4, 9], "C D E", 3), ["A G E", "C D E"]) == :sounded_twice(1)
}

test "a note that's slipped into a gap breaks a tune" {
  var position = sapling_with([1, 2, 4], "C D E", 2)
  lay_all(edit position, [3], "A")
  take_turn(edit position, :release)
  expect verdict(position, ["A G E", "C D E"]) is none
}

test "a tune that sounds twice in one run wins" {
  position = sapling_with([1, 2, 3, 4, 5, 6], "C D E C D E", 1)
  expect verdict(position, ["C D E", "D E C"]) == :sounded_twice(0)
}

test "of two tunes that get there in one run, the one that the ball finishes first wins" {
  position = sapling_with([4, 5, 6, 7], "C D E G", 3)
  expect verdict(position, ["C D E", "D E G"]) == :sounded_twice(0)
  expect verdict(position, ["D E G", "C D E"]) == :sounded_twice(1)
}

test "someone who has resigned can't win, and the last player left does" {
  tunes: [Str] = ["C D E", "A G E", "G A C"]
  var position = sapling_with([1, 2, 3], "C D E", 1, players: 3)
  position.make(Move { seat: 0, action: :resign })
  take_turn(edit position, :release)
  expect verdict(position, tunes) is none
  position.make(Move { seat: 1, action: :resign })
  expect verdict(position, tunes) == :last_left(2)
}

test "the eighth run in a row is a draw" {
  expect verdict(sapling_with([1], "C", 7), ["C D E", "A G E"]) is none
  expect verdict(sapling_with([1], "C", 8), ["C D E", "A G E"]) == :draw
}

// Listens to a whole game a note at a time, as a person at the table would.
fn winner_by_ear(position: Position, tunes: [Tune]) -> Seat? {
  var counts = List.filled(tunes.size, 0)
  for run in position.runs {
    for end in 3..=run.melody.size {
      seat = tunes.find_where(tune => tune.notes() == run.melody[end - 3..end]) else continue
      counts[seat] += 1
      if counts[seat] == 2 { return seat }
    }
  }

  none
}

test "a random game has the winner that a listener names" (track: Track, seed: u32) {
  var rng = random.new(seed), position = Position(track, 6)
  tunes = rng.sample(all_tunes(), 6)
  while judge(position, tunes) is none {
    expect winner_by_ear(position, tunes) is none
    if rng.chance(0.8) and rng.choice(position.board.bare_steps()) is some(step) {
      take_turn(edit position, :lay(step, Note.all[rng.below(5)]))
    } else {
      take_turn(edit position, :release)
    }
  }

  expect judge(position, tunes)?.winner() == winner_by_ear(position, tunes)
}

// Tries every tune that a rival could have without the game being over.
fn wins_against_any_rival(position: Position, seat: Seat, tune: Tune) -> Bool {
  var released = copy position
  take_turn(edit released, :release)
  all_tunes().filter(rival => rival != tune).all(rival => {
    tunes = if seat == 0 { [tune, rival] } else { [rival, tune] }
    judge(position, tunes) is not none or judge(released, tunes) == :sounded_twice(seat)
  })
}

test "a win is promised just when no rival's tune could take it" (track: Track, seed: u32) {
  var rng = random.new(seed), position = Position(track, 2)
  while position.runs_in_a_row < runs_to_draw {
    seat = position.turn() else panic("nobody resigns")
    next = position.board.coming_runs()[0].melody
    for tune in all_tunes() {
      if has_sounded_twice(tune, position) { continue }
      expect forecast(position, tune)
        == if tune.times_in(next) == 0 {
          none
        } else if wins_against_any_rival(position, seat, tune) {
          some(:wins)
        } else {
          some(:plays_tune)
        }
    }

    if rng.chance(0.7) and rng.choice(position.board.bare_steps()) is some(step) {
      take_turn(edit position, :lay(step, Note.all[rng.below(5)]))
    } else {
      take_turn(edit position, :release)
    }
  }
}
