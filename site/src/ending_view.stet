// How a game ended, with everyone's tunes.
import icons { Icon }
import router
import ../../share/ending { Ending }
import ../../share/music
import ../../share/position { Position, runs_to_draw, Seat }
import ../../src/games { GameView }
import ../../src/lobby
import ./face { Face }
import ./melody { Melody }
import ./tune_card { sounded }

pub view Outcome(game: GameView, ending: Ending, position: Position) {
  <div class="outcome">
    <Icon
      name={if ending.verdict is :draw { icons.handshake } else { icons.trophy }}
      class="emblem"
    />
    <h1 id="result">{headline(game, ending.verdict.winner())}</h1>
    <p>{reason(ending, position)}</p>
  </div>
  if game.my_rematch is some(rematch) {
    // Asking for a rematch again would host a new one, if this one had just started.
    <a class="button primary large" href="/games/{rematch}">"Back to the rematch"</a>
  } else {
    <button
      class="primary large"
      on.click={
        code = await Server.lobby.rematch(game.code)
        router.push("/games/{code}")
      }
    >
      if game.rematch_host is some(host) { "Join {host.name}'s rematch" } else { "Play again" }
    </button>
  }
}

// The result is at the top of the page, but on a very short screen its headline may be below that.
pub fn scroll_to_headline() {
  Window.scroll("html", 0, 0)
  Window.scroll_into_view("result")
}

pub fn headline(game: GameView, winner: Seat?) -> Text {
  seat = winner else return "It's a draw"
  if game.my_seat == seat { "You win!" } else { "{game.players[seat].name} wins!" }
}

pub fn reason(ending: Ending, position: Position) -> Text {
  match ending.verdict {
    :sounded_twice(seat) => {
      tune = music.spell(ending.tunes[seat].notes())
      finishers =
        position.playing.count(it => ending.tunes[it].times_heard(position.melodies()) >= 2)
      margin: Str = if finishers > 1 { ", just ahead of another tune" } else { "" }
      "{tune} sounded for the second time on run {position.runs.size}{margin}."
    }
    :last_left(_) => "Everyone else resigned."
    :draw => "The ball ran {runs_to_draw} times in a row, and nobody won."
  }
}

pub view RevealedTunes(game: GameView, ending: Ending, position: Position) {
  <h2>"Everyone's tunes"</h2>
  <ol class="revealed">
    for seat, player in game.players {
      tune = ending.tunes[seat]
      <li class.winner={ending.verdict.winner() == seat}>
        <Face player={player}/>
        <div>
          <strong>
            {player.name} if game.my_seat == seat { " (you)" }
          </strong>
          <small class="muted">
            if position.playing.has(seat) {
              {sounded(tune.times_heard(position.melodies()))}
            } else {
              "Resigned"
            }
          </small>
        </div>
        <Melody notes={tune.notes()}/>
      </li>
    }
  </ol>
}
