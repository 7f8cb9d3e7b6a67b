// What a screen reader is told of a game, as each move is shown.
import ../../share/ending { Ending }
import ../../share/music { spell }
import ../../share/position { Move, Position }
import ../../src/games { GameView }
import ./ending_view { headline, reason }
import ./playback { playback }
import ./turn_status { describe_last, whose_turn }

// This has to stay on the page, since a status line that arrives with its text is often skipped.
pub view Announcement(game: GameView, shown: playback) {
  live text = news(game, shown.moves, shown.position, shown.ending)

  <p class="sr-only" role="status">{@text}</p>
}

fn news(game: GameView, moves: [Move], position: Position, ending: Ending?) -> Text {
  if game.stage is :gathering { return "" }
  var text = describe_last(game, moves)
  if moves.last()?.action is some(:release | :time_out) { text.add(" {describe_run(position)}") }
  if ending is some(over) {
    winner = over.verdict.winner()
    text.add(
      " {headline(game, winner)}{if winner is none { "." } else { "" }} {reason(over, position)}"
    )
  } else if position.turn() is some(turn) {
    text.add(" {whose_turn(game, turn)}.")
  }

  text
}

// The number makes each run's text new, so that it's spoken even if the rest is the same.
fn describe_run(position: Position) -> Text {
  run = position.runs.last() else panic("the ball has just been released")
  number = position.runs.size
  if run.melody.is_empty() {
    "Run {number}: Silence."
  } else {
    "Run {number} played {spell(run.melody)}."
  }
}
