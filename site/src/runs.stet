// The melodies that the ball has played, and those that it would play next.
import icons { Icon }
import ../../share/board { Board }
import ../../share/music { Tune }
import ../../share/position { Move, Position }
import ../../src/games { GameView }
import ./melody { Melody }
import ./plan { Plan }

// The newest comes first. `on.show_again` gets the index of the move that released the ball.
pub view PlayedRuns(
  game: GameView,
  position: Position,
  tune: Tune?,
  tune_label: Str,
  on.show_again: Size,
) {
  live releases = release_indexes(game.moves)

  <h2>"Melodies"</h2>
  if position.runs.is_empty() {
    <p class="muted">"The ball hasn't run yet. Each run's melody will be listed here."</p>
  } else {
    <ol class="played">
      for index, run in reverse position.runs key index {
        move_index = @releases[index]
        <li>
          <button
            class="link muted"
            aria-label="Replay run {index + 1}"
            on.click={on.show_again(move_index)}
          >
            <Icon name={icons.circle_play}/>
            <small>"Run {index + 1} · {game.players[game.moves[move_index].seat].name}"</small>
          </button>
          <Melody notes={run.melody} tune={tune}/>
          if tune is some(marked) and marked.times_in(run.melody) > 0 {
            <small class="success">{tune_label}</small>
          }
        </li>
      }
    </ol>
  }
}

fn release_indexes(moves: [Move]) -> List<Size> {
  var indexes = List<Size>()
  for index, move in moves {
    if move.action is :release | :time_out { indexes.push(index) }
  }

  indexes
}

// This includes the note that the player is thinking of laying, or pecking in.
pub view ComingRuns(board: Board, planned: Plan, tune: Tune?) {
  live runs = planned.tried_on(copy board).coming_runs()

  <div class="heading">
    <h2>"Coming runs"</h2>
    if planned.new_note() is some((step, note)) {
      <small class="muted">"with {note.letter} on step {step}"</small>
    }
  </div>
  <ol class="coming">
    for index, run in @runs key index {
      <li>
        <small class="muted">
          if index == 0 { "Next" } else { "Then" }
        </small>
        <Melody notes={run.melody} tune={tune}/>
      </li>
    }
  </ol>
}
