// The card that says whose turn it is and what has just happened, or that the ball is rolling.
import ../../share/position { Seat }
import ../../src/games { GameView }
import ./countdown { Countdown }
import ./melody { Melody }
import ./playback { playback }
import ./roll { Roll }
import ./wording { describe_last, whose_turn }

pub view TurnStatus(game: GameView, shown: playback, turn: Seat) {
  // The deadline is the latest turn's, so it could give away an ending that's yet to be shown.
  live is_timed = game.players[turn].animal is none and shown.is_caught_up

  <div class="turn">
    <h1>{whose_turn(game, turn)}</h1>
    <p class="last-move" class.peck={shown.moves.last()?.action is some(:peck(_, _))}>
      {describe_last(game, shown.moves)}
    </p>
    if @is_timed and game.deadline is some(deadline) {
      <p class="clock"><Countdown deadline={deadline}/></p>
    }
  </div>
}

pub view RollStatus(roll: Roll) {
  <div class="turn">
    <h1>"The ball is rolling…"</h1>
    <p class="so-far"><Melody notes={roll.melody()}/></p>
  </div>
}
