// What a screen reader is told of a game, as each move is shown.
import ../../src/games { GameView }
import ./playback { playback }
import ./wording { news }

// This has to stay on the page, since a status line that arrives with its text is often skipped.
pub view Announcement(game: GameView, shown: playback) {
  live text = news(game, shown.moves, shown.position, shown.ending)

  <p class="sr-only" role="status">{@text}</p>
}
