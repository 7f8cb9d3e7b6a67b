// The track of a game in progress, whose steps can be chosen.
import ../../share/board { Board }
import ../../share/music { Note }
import ../../share/track { Track }
import ./geometry { nest }
import ./plan { can_pick, Choice }
import ./roll { Roll }
import ./track_picture { TrackPicture }

// While the ball rolls, this shows the track as it was for that run.
pub view BoardView(
  track: Track,
  board: Board,
  roll: Roll?,
  choice: Choice = Choice {},
  is_open: Bool = false,
  has_peck: Bool = false,
  on.choose: Int,
) {
  live shown = roll?.board else board
  live crossed = roll?.crossed() else []
  live takes_picks = is_open and roll is none
  live trial = choice.plan(board).new_note()?.1

  <TrackPicture
    track={track}
    branches={roll?.branches() else board.branches}
    lit_route={@shown.route()}
    class="board"
    role="group"
    aria-label="The track"
  >
    view step(number) {
      if @shown.notes.get(number) is some(note) {
        <LaidNote
          key={note}
          number={number}
          note={note}
          is_struck={@crossed.has(number)}
          is_fresh={@shown.fresh.has(number) and not @crossed.has(number)}
        />
      }
      // A replay draws a plank wherever there was one then, even if it can't be picked now.
      if can_pick(number, board, has_peck) or not @shown.notes.has(number) {
        <StepButton
          number={number}
          present={@shown.notes.get(number)}
          is_open={@takes_picks}
          is_chosen={@takes_picks and choice.step == number}
          trial={@trial}
          on.choose={on.choose(number)}
        />
      }
    }
    <Ball roll={roll}/>
  </TrackPicture>
}

// Each direction has its own element and easing, which makes the ball follow a curve in the rail.
view Ball(roll: Roll?) {
  point = roll?.heading() else nest

  <g
    class="ball"
    class.rolling={roll is not none}
    class.sunk={roll?.is_in_pond() == true}
    style.translate="{point.x}px 0"
  >
    <g class="fall" style.translate="0 {point.y}px">
      <ellipse class="splash" cy="4" rx="40" ry="18"/>
      <g class="marble"><circle r="14"/><circle class="gleam" cx="-4" cy="-5" r="4"/></g>
    </g>
  </g>
}

view LaidNote(number: Int, note: Note, is_struck: Bool, is_fresh: Bool) {
  <g
    class="laid"
    role="img"
    aria-label="{note.letter} on step {number}{if is_fresh { ", fresh" } else { "" }}"
  >
    <Bar note={note} is_struck={is_struck}/>
    if is_fresh { <Woodpecker/> }
  </g>
}

// It perches on a note for as long as that's fresh.
view Woodpecker() {
  <g class="fresh" transform="translate(35 -9)">
    <circle class="halo" r="16"/>
    <g class="bird">
      <path class="crest" d="M-5-6Q0-15 11-10L5-3Z"/>
      <path d="M-14-1-5-5A6 6 0 0 1 5-3Q10 3 10 12L5 8Q-4 8-4 1Z"/>
      <circle class="eye" cx="-1" cy="-3" r="1.5"/>
    </g>
  </g>
}

// This is a bare plank, or else it lies over the step's `present` note. If it's chosen, it shows
// the note that it would get, which is `trial`.
view StepButton(
  number: Int,
  present: Note?,
  is_open: Bool,
  is_chosen: Bool,
  trial: Note?,
  on.choose,
) {
  <g
    class="step"
    class.bare={present is none}
    role="button"
    tabindex={if is_open { 0 } else { -1 }}
    aria-label="Step {number}"
    aria-description={present.map(note => "Has {note.letter}")}
    aria-pressed={is_chosen}
    aria-disabled={not is_open}
    on.click={on.choose()}
    on.keydown.enter={on.choose()}
    on.keydown.space.prevent={on.choose()}
  >
    <rect class="reach" x="-53" y="-25" width="106" height="50"/>
    if present is none {
      <rect class="plank" x="-44" y="-17" width="88" height="34" rx="8"/>
      <path class="grain" d="M-36-7q10-3 19 0M-33 7h13M18-6h14M17 7q10 3 19 0"/>
      <text class="number">"{number}"</text>
    } else {
      <rect class="frame" x="-50" y="-21" width="100" height="44" rx="11"/>
    }
    if is_chosen and trial is some(note) {
      <g class="trial"><Bar note={note}/></g>
    }
  </g>
}

// As on a real xylophone, a lower note has a longer bar.
view Bar(note: Note, is_struck: Bool = false) {
  half = 48 - 3 * Int(note)

  <g class="bar note-{note.name}" class.struck={is_struck}>
    if is_struck {
      <text class="chime" x={half + 10} aria-hidden="true">"♪"</text>
    }
    <rect class="underside" x={-half} y="-14" width={2 * half} height="35" rx="9"/>
    <rect class="top" x={-half} y="-18" width={2 * half} height="35" rx="9"/>
    <circle cx={11 - half} r="3"/>
    <circle cx={half - 11} r="3"/>
    <text>{note.letter}</text>
  </g>
}
