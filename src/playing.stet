// Starting a game, and making its moves.
import calls
import server/backend { After, Tx, User }
import ../share/music { Tune }
import ../share/position { max_players, min_players }
import ./access
import ./state { State }
import ./tunes { Deal }

export mutation start(_user: User, code: Text) -> After<Start, ()> {
  After(Start { code, tunes: tunes.draw(max_players) })
}

data Start { code: Text, tunes: List<Tune> }

Start is backend.Change {
  fn save(self, _user: User, edit db: State, edit tx: Tx) {
    var game = access.hosted_game(db, tx.user_id, @code)
    if game.players.size < min_players { fail calls.invalid("A game needs at least two players.") }
    db.deals.put(@code, Deal(game.players, @tunes))
    game.stage = :playing
    game.since = tx.now
    db.games.put(@code, game)
  }
}
