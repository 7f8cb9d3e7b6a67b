// What a visitor sees: a track to try, and the form for signing in.
import icons { Icon }
import router
import ../../share/board { Board }
import ../../share/music { Note }
import ./board_view { BoardView }
import ./layout { Header }
import ./rolling { ball }
import ./sign_in { SignInForm }
import ./xylophone

const sample_notes: [(Int, Note)] = [
  (1, :c), (3, :e), (4, :g), (5, :a), (6, :g), (7, :d), (9, :e), (10, :e), (11, :d), (12, :c),
  (14, :a), (16, :g), (18, :a), (19, :d), (21, :c),
]

pub view Welcome() {
  <Header/>
  <main class="welcome">
    <div class="stack">
      <hgroup>
        <h1>
          if router.segments().first() == "games" {
            "A game is waiting for you"
          } else {
            "Everyone has a secret tune"
          }
        </h1>
        <p>
          "Take turns to lay notes down a branching wooden track, and hope that the ball plays your three before anyone else's."
        </p>
      </hgroup>
      <SignInForm/>
    </div>
    <SampleTrack/>
  </main>
}

view SampleTrack() {
  var board = sample_board()
  live marble = ball(:oak)

  action release() {
    skip if running

    xylophone.wake()
    await @marble.run_down(@board)
    _ = @board.release()
  }

  <div class="forest">
    <BoardView track={:oak} board={@board} roll={@marble.roll}/>
    <button disabled={release.running} on.click={release()}>
      <Icon name={icons.circle_arrow_down}/>"Try a run"
    </button>
  </div>
}

fn sample_board() -> Board {
  var board = Board(:oak)
  for (step, note) in sample_notes { board.lay(step, note) }
  board
}
