// The keys for choosing a note, and the buttons for making a move.
import icons { Icon }
import ../../share/music { Note }
import ./hand { hand }
import ./playback { playback }

pub view TurnControls(shown: playback, mine: hand) {
  <div class="keys" role="group" aria-label="Notes">
    for note in Note.all {
      <button
        class="key note-{note.name}"
        aria-label="Note {note.letter}"
        aria-keyshortcuts={note.letter}
        aria-pressed={mine.choice.note == note}
        on.click={mine.pick_note(note)}
      >
        {note.letter}
      </button>
    }
  </div>
  <div class="moves">
    <button
      class="primary large"
      disabled={not shown.is_my_turn or mine.planned is none}
      on.click={await mine.lay_or_peck()}
    >
      match (mine.choice.note, mine.choice.step) {
        (some(note), some(step)) => match shown.position.board.notes.get(step) {
          none => "Lay {note.letter} on step {step}"
          some(present) if present == note => "Pick a different note"
          some(present) => <span>
            "Peck step {step} " <span class="change">"from {present.letter} to {note.letter}"</span>
          </span>
        }
        (some(_), none) if mine.has_peck => "Pick a step"
        (some(_), none) => "Pick a bare step"
        (none, _) => "Pick a note"
      }
    </button>
    <button
      class="large release"
      disabled={not shown.is_my_turn}
      aria-describedby={if mine.advice is not none { "advice" }}
      on.click={await mine.release()}
    >
      <Icon name={icons.circle_arrow_down}/>"Release the ball"
    </button>
    if mine.advice is some(advice) {
      <p id="advice" class="advice" class.success={advice == :wins}>{advice.message}</p>
    }
  </div>
}
