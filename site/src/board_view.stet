// The track of a game in progress, whose bare steps can be chosen.
import ../../share/board { Board }
import ../../share/music { Note }
import ../../share/track { Track }
import ./track_picture { TrackPicture }

// What a player has picked, and hasn't yet laid.
pub data Choice { step: Int? = none, note: Note? = none }

pub view BoardView(track: Track, board: Board, choice: Choice, is_open: Bool, on.choose: Int) {
  <TrackPicture
    track={track}
    board={board}
    lit_route={board.route()}
    class="board"
    role="group"
    aria-label="The track"
  >
    view step(number) {
      if board.notes.get(number) is some(note) {
        <g class="laid" role="img" aria-label="{note.letter} on step {number}"><Bar note={note}/></g>
      } else {
        <BareStep number={number} choice={choice} is_open={is_open} on.choose={on.choose(number)}/>
      }
    }
  </TrackPicture>
}

view BareStep(number: Int, choice: Choice, is_open: Bool, on.choose) {
  live is_chosen = is_open and choice.step == number

  <g
    class="bare"
    role="button"
    tabindex={if is_open { 0 } else { -1 }}
    aria-label="Step {number}"
    aria-pressed={@is_chosen}
    aria-disabled={not is_open}
    on.click={on.choose()}
    on.keydown.enter={on.choose()}
    on.keydown.space.prevent={on.choose()}
  >
    <rect class="reach" x="-53" y="-25" width="106" height="50"/>
    <rect class="plank" x="-44" y="-17" width="88" height="34" rx="8"/>
    <path class="grain" d="M-36-7q10-3 19 0M-33 7h13M18-6h14M17 7q10 3 19 0"/>
    <text class="number">"{number}"</text>
    if @is_chosen and choice.note is some(note) { <g class="trial"><Bar note={note}/></g> }
  </g>
}

// As on a real xylophone, a lower note has a longer bar.
pub view Bar(note: Note) {
  half = 48 - 3 * Int(note)
  <g class="bar note-{note.name}">
    <rect class="underside" x={-half} y="-14" width={2 * half} height="35" rx="9"/>
    <rect class="top" x={-half} y="-18" width={2 * half} height="35" rx="9"/>
    <circle cx={11 - half} r="3"/>
    <circle cx={half - 11} r="3"/>
    <text>{note.letter}</text>
  </g>
}
