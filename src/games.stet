// What people are shown of their games.
import server/backend { User }
import ../share/pace { Pace }
import ../share/position { Seat }
import ../share/track { Track }
import ./access
import ./account
import ./state { State }

pub data Player { key id: Text, name: Text }

pub data GameView {
  code: Text,
  track: Track,
  pace: Pace,
  players: List<Player>,  // by seat
  my_seat: Seat?,         // This is none for someone who has only been invited.
  is_host: Bool,
}

export query one(user: User, db: State, code: Text) -> GameView {
  game = access.open_game(db, code)
  GameView {
    code,
    track: game.track,
    pace: game.pace,
    players: game.players.map(id => Player { id, name: account.name_of(db, id) }),
    my_seat: game.players.find(user.id),
    is_host: game.is_hosted_by(user.id),
  }
}
