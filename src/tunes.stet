// The secret tunes. Only this file can look inside a saved one (see main.stet).
import server/private_rows { Private }
import ../share/ending { Ending }
import ../share/music { all_tunes, Tune }
import ../share/position { Position }
import ./distinct { are_distinct }
import ./game { Stage }
import ./referee

// A game's tunes, by seat. Each belongs to the player in that seat.
pub data Deal { tunes: List<Private<Tune>> }

// The tunes themselves, by seat.
fn Deal.everyones(self) -> List<Tune> {
  claim result.size == @tunes.size
  claim every seat, tune in @tunes { tune.read(private_rows.read_as(tune.owner)) == result[seat] }

  @tunes.map(tune => {
    copy (tune.read(private_rows.read_as(tune.owner)) else panic("its owner can read it"))
  })
}

pub fn Deal.new(players: [Text], tunes: [Tune]) -> Deal {
  claim result.tunes.size == players.size
  claim every seat in 0..players.size { result.tunes[seat].owner == players[seat] }
  claim every seat in 0..players.size { result.everyones()[seat] == tunes[seat] }

  var dealt = List<Private<Tune>>()
  for seat, id in players { dealt.push(Private(id, tunes[seat])) }
  Deal { tunes: dealt }
}

// Returns none if the tune in that seat is someone else's.
pub fn Deal.own_tune(self, seat: Size, player_id: Str) -> Tune? {
  claim (result is not none) == (seat < @tunes.size and @tunes[seat].owner == player_id)
  claim if result is some(own) { own == @everyones()[seat] }

  tune = try @tunes.get(seat)
  copy try tune.read(private_rows.read_as(player_id))
}

// Whether each of these players has the tune in their seat, and no two tunes are the same.
pub fn Deal.is_fair_to(self, players: [Text]) -> Bool {
  claim result
    == (@tunes.size == players.size
      and every seat, id in players { @tunes[seat].owner == id }
      and are_distinct(@everyones()))

  @tunes.map(tune => tune.owner) == players and are_distinct(@everyones())
}

// The stage that a game is at after a move. This lets the tunes out only if the game is over.
pub fn Deal.stage_at(self, position: Position) -> Stage {
  claim match referee.judge(position, @everyones()) {
    some(verdict) =>
      result is :over(ending) and ending.verdict == verdict and ending.tunes == @everyones()
    none => result is :playing
  }

  // Whatever the referee says, no tune is shown while there's still a game to play.
  claim if result is not :playing {
    position.playing.size == 1
      or position.runs_in_a_row >= 8
      or any seat in position.playing { @everyones()[seat].times_heard(position.melodies()) >= 2 }
  }

  everyones = @everyones()
  verdict = referee.judge(position, everyones) else return :playing
  :over(Ending { verdict, tunes: everyones })
}

// Picks different tunes at random.
pub fn draw(count: Size) -> List<Tune> {
  claim result.size == count and are_distinct(result)

  var deck = all_tunes(), drawn = List<Tune>()
  for _ in 0..count {
    invariant every j in 0..deck.size {
      every i in 0..j { deck[i] != deck[j] }
    }

    invariant every j in 0..drawn.size {
      every i in 0..j { drawn[i] != drawn[j] }
    }

    invariant every tune in deck { not drawn.has(tune) }

    drawn.push(deck.swap_remove(Random.below(deck.size)))
  }

  drawn
}
