// The keys for choosing a note, and the buttons for the two kinds of move.
import icons { Icon }
import ../../share/music { Note }
import ./board_view { Choice }

pub view TurnControls(choice: Choice, is_my_turn: Bool, on.pick: Note, on.lay, on.release) {
  <div class="keys" role="group" aria-label="Notes">
    for note in Note.all {
      <button
        class="key note-{note.name}"
        aria-label="Note {note.letter}"
        aria-pressed={choice.note == note}
        on.click={on.pick(note)}
      >
        {note.letter}
      </button>
    }
  </div>
  <div class="moves">
    <button
      class="primary large"
      disabled={not is_my_turn or choice.note is none or choice.step is none}
      on.click={await on.lay()}
    >
      match (choice.note, choice.step) {
        (some(note), some(step)) => "Lay {note.letter} on step {step}"
        (some(_), none) => "Pick a bare step"
        (none, _) => "Pick a note"
      }
    </button>
    <button class="large" disabled={not is_my_turn} on.click={await on.release()}>
      <Icon name={icons.circle_arrow_down}/>"Release the ball"
    </button>
  </div>
}
