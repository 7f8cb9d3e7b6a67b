// Whose turn it is, what has just happened, and how much time is left.
import tab
import ../../share/position { Move, Seat }
import ../../src/games { GameView }
import ./melody { Melody }
import ./playback { playback, position_after }
import ./roll { Roll }

pub view TurnStatus(game: GameView, shown: playback, turn: Seat) {
  // The deadline is the latest turn's, so it could give away an ending that's yet to be shown.
  live is_timed = game.players[turn].animal is none and shown.is_caught_up

  <div class="turn">
    <h1>{whose_turn(game, turn)}</h1>
    <p class="last-move" class.peck={shown.moves.last()?.action is some(:peck(_, _))}>
      {describe_last(game, shown.moves)}
    </p>
    if @is_timed and game.deadline is some(deadline) {
      <p class="clock"><Countdown deadline={deadline}/></p>
    }
  </div>
}

pub view RollStatus(roll: Roll) {
  <div class="turn">
    <h1>"The ball is rolling…"</h1>
    <p class="so-far"><Melody notes={roll.melody()}/></p>
  </div>
}

pub fn whose_turn(game: GameView, turn: Seat) -> Text {
  if game.my_seat == turn { "Your turn" } else { "{game.players[turn].name}'s turn" }
}

pub fn describe_last(game: GameView, moves: [Move]) -> Text {
  move = moves.last() else return "The track is empty."
  who: Str = if game.my_seat == move.seat { "You" } else { game.players[move.seat].name }
  match move.action {
    :lay(step, note) => "{who} laid {note.letter} on step {step}."
    :peck(step, note) => {
      before = position_after(game, moves.size - 1)
      replaced = before.board.notes.get(step) else panic("only a note can be pecked")
      "{who} pecked step {step} from {replaced.letter} to {note.letter}."
    }
    :release => "{who} released the ball."
    :time_out => "{who} ran out of time, so the ball rolled."
    :resign => "{who} resigned."
  }
}

// How far the server's clock is ahead of this device's.
var server_lead = 0s

view Countdown(deadline: Moment) {
  var now = Clock.now()

  task compare_clocks {
    run while tab.visible

    loop {
      // In an outage the last comparison stands, and the page already says that it's out of date.
      answer: Moment? = await Server.games.server_time() catch _ { none }
      if answer is some(server_time) { @server_lead = server_time - Clock.now() }
      await sleep(30s)
    }
  }

  task tick {
    restart on deadline

    loop {
      @now = Clock.now()
      await sleep(1s)
    }
  }

  <time role="timer">"{time_left(deadline - (@now + @server_lead))} left"</time>
}

fn time_left(left: Duration) -> Text {
  seconds = max(0, left.ms() / 1000)
  hours = (seconds + 1800) / 3600
  if seconds >= 3600 { return hours.with_noun("hour", "hours") }
  "{seconds / 60}:{(seconds % 60).zero_pad(2)}"
}

expect [72h - 1s, 61m, 65s, -5s].map(time_left) == ["72 hours", "1 hour", "1:05", "0:00"]
