// How a game ended, with everyone's tunes.
import icons { Icon }
import router
import ../../share/ending { Ending }
import ../../share/position { Position }
import ../../src/games { GameView }
import ../../src/lobby
import ./face { Face }
import ./melody { Melody }
import ./wording { headline, reason, sounded }

pub view Outcome(game: GameView, ending: Ending, position: Position) {
  <div class="outcome">
    <Icon
      name={if ending.verdict is :draw { icons.handshake } else { icons.trophy }}
      class="emblem"
    />
    <h1 id="result">{headline(game, ending.verdict.winner())}</h1>
    <p>{reason(ending, position)}</p>
  </div>
  if game.my_rematch is some(rematch) {
    // Asking for a rematch again would host a new one, if this one had just started.
    <a class="button primary large" href="/games/{rematch}">"Back to the rematch"</a>
  } else {
    <button
      class="primary large"
      on.click={
        code = await Server.lobby.rematch(game.code)
        router.push("/games/{code}")
      }
    >
      if game.rematch_host is some(host) { "Join {host.name}'s rematch" } else { "Play again" }
    </button>
  }
}

// The result is at the top of the page, but on a very short screen its headline may be below that.
pub fn scroll_to_headline() {
  Window.scroll("html", 0, 0)
  Window.scroll_into_view("result")
}

pub view RevealedTunes(game: GameView, ending: Ending, position: Position) {
  <h2>"Everyone's tunes"</h2>
  <ol class="revealed">
    for seat, player in game.players {
      tune = ending.tunes[seat]
      <li class.winner={ending.verdict.winner() == seat}>
        <Face player={player}/>
        <div>
          <strong>
            {player.name} if game.my_seat == seat { " (you)" }
          </strong>
          <small class="muted">
            if position.playing.has(seat) {
              {sounded(tune.times_heard(position.melodies()))}
            } else {
              "Resigned"
            }
          </small>
        </div>
        <Melody notes={tune.notes()}/>
      </li>
    }
  </ol>
}
