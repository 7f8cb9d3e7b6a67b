// Notes, as colored chips.
import ../../share/music { Note, spell, Tune }

// The notes that sound `tune` are underlined.
pub view Melody(notes: [Note], tune: Tune? = none, ...span) {
  if notes.is_empty() {
    <span class="melody muted">"Silence"</span>
  } else {
    <span class="melody" role="img" aria-label={spell(notes)} ...>
      for index, note in notes key index {
        <span class="tone note-{note.name}" class.in-tune={tune?.covers(notes, index) == true}>
          {note.letter}
        </span>
      }
    </span>
  }
}
