// The list of a user's games, for their home screen.
import server/backend { User }
import ../share/position { Move }
import ../share/track { Track }
import ./access
import ./game { Game }
import ./games { Player }
import ./state { State }

const finished_games_shown = 20

// How a game stands for one of its players.
pub type Standing =
  | gathering
  | my_turn
  | waiting_for(name: Text)
  | resigned
  | won
  | lost_to(name: Text)
  | drawn

pub data Summary {
  key code: Text,
  track: Track,
  rivals: List<Text>,
  standing: Standing,
  since: Moment,
}

pub data Overview { unfinished: List<Summary>, finished: List<Summary>, played: Int, won: Int }

export query mine(user: User, db: State) -> Overview {
  unfinished = summarize(db, user.id, access.unfinished_games(db, user.id))
  (played, won) = access.record(db, user.id)
  Overview {
    unfinished: unfinished.sorted_by(it => (it.standing is not :my_turn, -it.since.ms())),
    finished: summarize(db, user.id, access.finished_games(db, user.id, finished_games_shown)),
    played,
    won,
  }
}

fn summarize(db: State, user_id: Str, rows: [(Text, Game)]) -> List<Summary> {
  // Once I've resigned, how the game is listed for me depends only on what can no longer change.
  claim result.size == rows.size
  claim every i, row in rows {
    game = row.1
    if game.players.find(user_id) is some(seat) and game.moves.has(Move { seat, action: :resign }) {
      result[i].standing is :resigned
        and if game.resigned_at.get(seat) is some(time) { result[i].since == time }
    }
  }

  rows.map(((code, game)) => Summary {
    code,
    track: game.track,
    rivals: game.players.filter(id => id != user_id).map(id => Player(db, id).name),
    standing: standing(game, user_id, game.players.map(id => Player(db, id).name)),
    since: game.date_for(user_id),
  })
}

fn standing(game: Game, user_id: Str, names: [Text]) -> Standing {
  if game.has_resigned(user_id) { return :resigned }
  match game.stage {
    :gathering => :gathering
    :playing => {
      seat = game.position().turn() else panic("a game that's under way has players")
      if game.players[seat] == user_id { :my_turn } else { :waiting_for(names[seat]) }
    }
    :over(ending) => {
      seat = ending.verdict.winner() else return :drawn
      if game.players[seat] == user_id { :won } else { :lost_to(names[seat]) }
    }
  }
}
