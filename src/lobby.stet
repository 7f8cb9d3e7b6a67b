// Hosting a game.
import server/backend { Tx, User }
import ../share/track { Track }
import ./state { Game, State }

// Returns the new game's id.
export mutation host(user: User, edit db: State, edit tx: Tx, track: Track) -> Text {
  id = tx.new_id()
  db.games.insert(id, Game { host_id: user.id, track })
  id
}
