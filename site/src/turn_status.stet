// Whose turn it is, what has just happened, and how much time is left.
import widgets/relative_time { RelativeTime }
import ../../share/position { Move, Seat }
import ../../src/games { GameView }

pub view TurnStatus(game: GameView, turn: Seat, last_move: Move?) {
  <div class="turn">
    <div role="status">
      <h1>if game.my_seat == turn { "Your turn" } else { "{game.players[turn].name}'s turn" }</h1>
      <p>if last_move is some(move) { {describe(game, move)} } else { "The track is empty." }</p>
    </div>
    if game.players[turn].animal is none and game.deadline is some(deadline) {
      <p class="clock">
        match game.pace {
          :brisk => <Countdown deadline={deadline}/>
          :leisurely => { "Due " <RelativeTime at={deadline}/> }
        }
      </p>
    }
  </div>
}

fn describe(game: GameView, move: Move) -> Text {
  who: Str = if game.my_seat == move.seat { "You" } else { game.players[move.seat].name }
  match move.action {
    :lay(step, note) => "{who} laid {note.letter} on step {step}."
    :release => "{who} released the ball."
    :time_out => "{who} ran out of time, so the ball rolled."
    :resign => "{who} resigned."
  }
}

view Countdown(deadline: Moment) {
  var now = Clock.now()
  live seconds = max(0, (deadline - @now).ms() / 1000)

  task tick {
    restart on deadline

    loop {
      @now = Clock.now()
      await sleep(1s)
    }
  }

  <time role="timer">"{@seconds / 60}:{(@seconds % 60).zero_pad(2)} left"</time>
}
