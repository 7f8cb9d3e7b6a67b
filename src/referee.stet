// Decides when a game is over, and who has won it.
import ../share/ending { Verdict }
import ../share/forecast { forecast, gets_there, gets_there_first }
import ../share/music { Note, Tune }
import ../share/position { Move, Position, runs_to_draw, Seat }
import ./distinct { are_distinct }

// This is asked after every move, and returns none while the game goes on. `tunes` is by seat.
pub fn judge(position: Position, tunes: [Tune]) -> Verdict? {
  // Nobody wins by a tune that hasn't sounded twice, or after resigning.
  claim if result is some(:sounded_twice(winner)) {
    position.playing.has(winner) and has_sounded_twice(tunes[winner], position)
  }

  // A player whose tune has sounded twice can lose only to one that got there no later.
  claim every seat in position.playing {
    if has_sounded_twice(tunes[seat], position) {
      result is some(:sounded_twice(winner))
        and notes_to_win(tunes[winner], position.melodies())
          <= notes_to_win(tunes[seat], position.melodies())
    }
  }

  claim if result is some(:last_left(winner)) { position.playing == [winner] }
  claim if result == :draw { position.runs_in_a_row >= 8 and position.playing.size != 1 }
  claim if result is none { position.runs_in_a_row < 8 and position.playing.size != 1 }

  finishers = position.playing.filter(seat => has_sounded_twice(tunes[seat], position))
  if finishers.min_by(seat => notes_to_win(tunes[seat], position.melodies())) is some(first) {
    return :sounded_twice(first)
  }

  if position.playing is [only] { return :last_left(only) }
  if position.runs_in_a_row >= runs_to_draw { return :draw }
  none
}

fn has_sounded_twice(tune: Tune, position: Position) -> Bool {
  claim result == (position.melodies().sum(melody => tune.times_in(melody)) >= 2)

  tune.times_heard(position.melodies()) >= 2
}

// How many notes of the latest run it took for the tune to have sounded twice.
fn notes_to_win(tune: Tune, melodies: [List<Note>]) -> Int {
  claim if melodies.last() is some(last) {
    earlier = melodies[..melodies.size - 1].sum(melody => tune.times_in(melody))
    0 <= result <= last.size
      and (result == last.size or earlier + tune.times_in(last[..result]) >= 2)
      and every fewer in 0..result { earlier + tune.times_in(last[..fewer]) < 2 }
  }

  latest = melodies.last() else return 0
  notes_until_twice(tune, latest, tune.times_heard(melodies[..melodies.size - 1]))
}

fn notes_until_twice(tune: Tune, melody: [Note], times_before: Int) -> Int {
  claim 0 <= result <= melody.size
  claim result == melody.size or times_before + tune.times_in(melody[..result]) >= 2
  claim every fewer in 0..result { times_before + tune.times_in(melody[..fewer]) < 2 }

  for heard in 0..melody.size {
    if times_before + tune.times_in(melody[..heard]) >= 2 { return heard }
  }

  melody.size
}

// Two different tunes never sound for the second time on the same note.
pub proof fn there_is_no_tie(
  melody: [Note],
  one: Tune,
  ones_before: Int,
  other: Tune,
  others_before: Int,
) {
  require one != other
  require ones_before < 2 <= ones_before + one.times_in(melody)
  require others_before < 2 <= others_before + other.times_in(melody)
  claim notes_until_twice(one, melody, ones_before)
    != notes_until_twice(other, melody, others_before)

  sounds_at_its_last_note(one, melody[..notes_until_twice(one, melody, ones_before)])
  sounds_at_its_last_note(other, melody[..notes_until_twice(other, melody, others_before)])
}

proof fn sounds_at_its_last_note(tune: Tune, melody: [Note]) {
  claim if melody.size > 0 and tune.times_in(melody) > tune.times_in(melody[..melody.size - 1]) {
    tune.starts_at(melody, melody.size - 3)
  }
}

// A player who is told that the run wins does win by releasing, whatever the rivals' tunes are.
pub proof fn a_promised_win_comes(position: Position, tunes: [Tune], seat: Seat) {
  require are_distinct(tunes) and every player in position.playing { player < tunes.size }
  require judge(position, tunes) is none and position.turn() == seat
  require forecast(position, tunes[seat]) == :wins
  claim if after_release(position, seat) returns after and judge(after, tunes) returns verdict {
    verdict == :sounded_twice(seat)
  }

  if after_release(position, seat) returns after and judge(after, tunes) returns verdict {
    spec melodies = after.melodies()
    prove melodies[..melodies.size - 1] == position.melodies()
    prove gets_there_first(tunes[seat], melodies[..melodies.size - 1], melodies[melodies.size - 1])
    prove after.playing.has(seat) and every player in after.playing { position.playing.has(player) }

    // The game hadn't ended, so no remaining player's tune had sounded twice.
    prove every player in after.playing {
      position.melodies().sum(melody => tunes[player].times_in(melody)) < 2
    }

    prove melodies.sum(melody => tunes[seat].times_in(melody)) >= 2
    prove verdict is some(:sounded_twice(_))

    // The winner's tune got there no later than this player's, which no other tune does.
    if verdict is some(:sounded_twice(winner))
        and notes_to_win(tunes[winner], melodies) returns theirs
        and notes_to_win(tunes[seat], melodies) returns mine {
      spec earlier = melodies[..melodies.size - 1]
      spec latest = melodies[melodies.size - 1]
      prove theirs <= mine
      prove gets_there(tunes[winner], earlier, latest[..theirs])
      prove theirs >= 1 and not gets_there(tunes[seat], earlier, latest[..theirs - 1])
      prove tunes[winner] == tunes[seat]
    }
  }
}

fn after_release(position: Position, seat: Seat) -> Position {
  var next = copy position
  next.make(Move { seat, action: :release })
  next
}
