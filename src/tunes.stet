// The secret tunes. Only this file can look inside a saved one (see main.stet).
import server/private_rows { Private }
import ../share/ending { Ending }
import ../share/music { all_tunes, Tune }
import ../share/position { Position }
import ./game { Stage }
import ./referee

// A game's tunes, by seat. Each belongs to the player in that seat.
pub data Deal { tunes: List<Private<Tune>> }

pub fn Deal.new(players: [Text], tunes: [Tune]) -> Deal {
  claim result.tunes.size == players.size
  claim every seat in 0..players.size { result.tunes[seat].owner == players[seat] }

  var dealt = List<Private<Tune>>()
  for seat, id in players { dealt.push(Private(id, tunes[seat])) }
  Deal { tunes: dealt }
}

// Returns none if the tune in that seat is someone else's.
pub fn Deal.own_tune(self, seat: Size, player_id: Str) -> Tune? {
  claim if result is not none { @tunes[seat].owner == player_id }

  tune = try @tunes.get(seat)
  copy try tune.read(private_rows.read_as(player_id))
}

// The stage that a game is at after a move. This lets the tunes out only if the game is over.
pub fn Deal.stage_at(self, position: Position) -> Stage {
  everyones = @tunes.map(tune => {
    copy (tune.read(private_rows.read_as(tune.owner)) else panic("its owner can read it"))
  })

  verdict = referee.judge(position, everyones) else return :playing
  :over(Ending { verdict, tunes: everyones })
}

// Picks different tunes at random.
pub fn draw(count: Size) -> List<Tune> {
  var deck = all_tunes(), drawn = List<Tune>()
  for _ in 0..count { drawn.push(deck.swap_remove(Random.below(deck.size))) }
  drawn
}
