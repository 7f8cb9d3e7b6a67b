// The keys for choosing a note, the buttons for making a move, and what's said beside them.
import icons { Icon }
import ../../share/music { Note }
import ../../share/position { Position, runs_to_draw }
import ./hand { hand }
import ./playback { playback }

pub view TurnControls(shown: playback, mine: hand) {
  <div class="keys" role="group" aria-label="Notes">
    for note in Note.all {
      <button
        class="key note-{note.name}"
        aria-label="Note {note.letter}"
        aria-keyshortcuts={note.letter}
        aria-pressed={mine.choice.note == note}
        on.click={mine.pick_note(note)}
      >
        {note.letter}
      </button>
    }
  </div>
  <div class="moves">
    <button
      class="primary large"
      disabled={not shown.is_my_turn or mine.planned.new_note() is none}
      on.click={await mine.lay_or_peck()}
    >
      match mine.planned {
        :needs_note => "Pick a note"
        :needs_step if mine.has_peck => "Pick a step"
        :needs_step => "Pick a bare step"
        :needs_different_note => "Pick a different note"
        :lay(step, note) => "Lay {note.letter} on step {step}"
        :peck(step, note, replaced) => <span>
          "Peck step {step} " <span class="change">"from {replaced.letter} to {note.letter}"</span>
        </span>
      }
    </button>
    <button
      class="large release"
      disabled={not shown.is_my_turn}
      aria-describedby={if mine.run_forecast is not none { "forecast" }}
      on.click={await mine.release()}
    >
      <Icon name={icons.circle_arrow_down}/>"Release the ball"
    </button>
    if mine.run_forecast is some(forecast) {
      <p id="forecast" class="forecast" class.success={forecast == :wins}>{forecast.message}</p>
    }
  </div>
  <DrawWarning position={shown.position}/>
}

view DrawWarning(position: Position) {
  live runs_left = runs_to_draw - position.runs_in_a_row
  live limit = @runs_left.with_noun("more run", "more runs")
  live has_pecks = position.playing.any(seat => position.pecks_left(seat) > 0)

  <div class="warning-row">
    if position.board.bare_steps().is_empty() and not @has_pecks {
      <p class="alert warning">"The track is full. A draw in {@limit}."</p>
    } else if @runs_left <= runs_to_draw / 2 {
      <p class="alert warning">"A draw in {@limit} with no new note."</p>
    }
  </div>
}
