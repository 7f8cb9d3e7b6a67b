// The keys for choosing a note, and the buttons for the two kinds of move.
import icons { Icon }
import ../../share/music { Note }
import ./hand { hand }

pub view TurnControls(mine: hand) {
  <div class="keys" role="group" aria-label="Notes">
    for note in Note.all {
      <button
        class="key note-{note.name}"
        aria-label="Note {note.letter}"
        aria-keyshortcuts={note.letter}
        aria-pressed={mine.choice.note == note}
        on.click={mine.pick_note(note)}
      >
        {note.letter}
      </button>
    }
  </div>
  <div class="moves">
    <button
      class="primary large"
      disabled={not mine.is_my_turn or mine.choice.note is none or mine.choice.step is none}
      on.click={await mine.lay()}
    >
      match (mine.choice.note, mine.choice.step) {
        (some(note), some(step)) => "Lay {note.letter} on step {step}"
        (some(_), none) => "Pick a bare step"
        (none, _) => "Pick a note"
      }
    </button>
    <button class="large" disabled={not mine.is_my_turn} on.click={await mine.release()}>
      <Icon name={icons.circle_arrow_down}/>"Release the ball"
    </button>
  </div>
}
