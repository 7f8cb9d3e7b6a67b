// Plays random games on the real server, beside the plain model.
import random { Rng }
import server/scenarios { TestClient }
import ../share/ending { Ending, Verdict }
import ../share/forecast { forecast }
import ../share/position { replay, Seat }
import ../share/track { Track }
import ./account { joined }
import ./games
import ./helpers/model { Model }
import ./helpers/players { is_accepted, started, tune_dealt }
import ./main { play }

// Returns how the game ended.
fn play_beside_model(
  people: [TestClient],
  track: Track,
  has_woodpecker: Bool,
  edit rng: Rng,
  edit promises_kept: Int,
) -> Verdict {
  code = started(people, track, :brisk, has_woodpecker)
  tunes = people.map(person => tune_dealt(person, code))
  expect Set.of(tunes).size == people.size
  var model = Model(track, tunes, has_woodpecker)
  var promised: Seat? = none
  loop {
    (seat, action) = model.random_move(edit rng)
    expect is_accepted(people[seat], code, action) == model.make(seat, action)
    if promised == seat and action is :release {
      expect model.verdict == :sounded_twice(seat)
      promises_kept += 1
    }

    watcher = rng.below(people.size)
    shown = people[watcher].send(Server.games.one(code))
    position = replay(shown.track, shown.players.size, shown.has_woodpecker, shown.moves)
    expect position.melodies() == model.melodies and position.board.notes == model.notes
    expect position.turn() == model.turn and shown.my_tune == tunes[watcher]
    expect position.board.fresh.sorted()
      == model.notes.keys().filter(it => model.fresh.has(it)).sorted()
    for i, player in model.players { expect position.pecks_left(i) == player.pecks }
    if model.verdict is some(verdict) {
      expect shown.stage == :over(Ending { verdict, tunes })
      return verdict
    }

    expect shown.stage is :playing
    told = forecast(position, tunes[model.turn])
    expect told.map(it => Text(it.message)) == model.forecast()
    promised = if told == :wins { model.turn } else { none }
  }
}

test "games of every size go as a plain model says, on every track" with scenarios {
  set_time_limit(5m)
  has_woodpecker = each(false, true)
  play(() => {
    people = ["ann", "bo", "cy", "di", "ed", "flo"].map(name => joined(name))
    var rng = random.new(1), verdicts = List<Verdict>(), promises_kept = 0
    for track in Track.all.repeat(4) {
      for count in 2..=6 {
        verdicts.push(
          play_beside_model(people[..count], track, has_woodpecker, edit rng, edit promises_kept)
        )
      }
    }

    // The games have to reach each kind of ending, or they'd show little.
    expect verdicts.any(verdict => verdict is :sounded_twice(seat) and seat >= 2)
    expect verdicts.any(verdict => verdict is :last_left(_))
    expect verdicts.has(:draw) and promises_kept > 0
  })
}
