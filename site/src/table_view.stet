// A game that has started, as one of its players sees it.
import ../../share/music { Note }
import ../../src/games { GameView }
import ../../src/playing
import ./board_view { BoardView, Choice }
import ./playback { playback }
import ./player_list { PlayerList }
import ./runs { ComingRuns, DrawWarning, PlayedRuns }
import ./tune_card { TuneCard }
import ./turn_controls { TurnControls }
import ./turn_status { RollStatus, TurnStatus }
import ./xylophone

pub view GameTable(game: GameView) {
  var picked = Choice {}
  var is_covered = false

  live shown = playback(game)
  live position = @shown.position
  live is_over = game.stage is :over(_) and @shown.is_caught_up
  live is_playing = not @is_over and @position.playing.any(seat => game.my_seat == seat)
  live is_my_turn = @is_playing and @shown.is_caught_up and @position.turn() == game.my_seat
  live shown_tune = if @is_covered { none } else { game.my_tune }

  // A player can plan while they wait, and a rival may take the step that they had picked.
  live choice = Choice {
    step: @position.board.bare_steps().first_where(step => @picked.step == step),
    note: @picked.note,
  }

  fn pick(note: Note) {
    @picked.note = note
    xylophone.strike(note)
  }

  fn lay() {
    (some(step), some(note)) = (@choice.step, @choice.note) else return
    await Server.playing.lay(game.code, game.moves.size, step, note)
    @picked = Choice {}
  }

  fn release() { await Server.playing.release(game.code, game.moves.size) }

  fn replay(move_index: Size) {
    Window.scroll_into_view("track")
    @shown.show_again(move_index)
  }

  task start_sound { xylophone.wake() }

  <main class="game" on.click={xylophone.wake()} on.keyup={xylophone.wake()}>
    <div class="hand">
      <section class="card headline" class.my-turn={@is_my_turn}>
        if @shown.roll is some(roll) {
          <RollStatus roll={roll}/>
        } else if @position.turn() is some(turn) {
          <TurnStatus game={game} turn={turn} last_move={@shown.moves.last()}/>
        }
      </section>
      if game.my_tune is some(tune) {
        <section class="card">
          <TuneCard
            tune={tune}
            times_heard={tune.times_heard(@position.melodies())}
            is_covered={edit @is_covered}
          />
        </section>
      }
      if @is_playing {
        <section class="card controls" aria-label="Your move">
          <TurnControls
            choice={@choice}
            is_my_turn={@is_my_turn}
            on.pick={pick(value)}
            on.lay={await lay()}
            on.release={await release()}
          />
          <DrawWarning position={@position}/>
        </section>
        <section class="card below">
          <ComingRuns board={@position.board} choice={@choice} tune={@shown_tune}/>
        </section>
      }
    </div>
    <div class="forest" id="track">
      <BoardView
        track={game.track}
        board={@position.board}
        roll={@shown.roll}
        choice={@choice}
        is_open={@is_playing}
        on.choose={@picked.step = value}
      />
    </div>
    <div class="record">
      <section class="card below">
        <PlayerList game={game} position={@position} moves={@shown.moves}/>
      </section>
      <section class="card melodies">
        <PlayedRuns game={game} position={@position} tune={@shown_tune} on.replay={replay(value)}/>
      </section>
    </div>
  </main>
}
