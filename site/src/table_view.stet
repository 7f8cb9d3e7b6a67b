// A game that has started, as one of its players sees it.
import ../../src/games { GameView }
import ./board_view { BoardView }
import ./ending_view { Outcome, RevealedTunes }
import ./hand { hand }
import ./playback { playback }
import ./player_list { PlayerList }
import ./runs { ComingRuns, PlayedRuns }
import ./tune_card { TuneCard }
import ./turn_controls { TurnControls }
import ./turn_status { RollStatus, TurnStatus }
import ./xylophone

pub view GameTable(game: GameView, shown: playback) {
  live mine = hand(game, shown)

  fn show_again(move_index: Size) {
    Window.scroll_into_view("track")
    shown.show_again(move_index)
  }

  task start_sound { xylophone.start() }

  <main class="game" on.pointerup={xylophone.wake()} on.keydown={xylophone.wake()}>
    <div class="hand">
      if shown.ending is some(ending) {
        <section class="card">
          <Outcome game={game} ending={ending} position={shown.position}/>
        </section>
        <section class="card">
          <RevealedTunes game={game} ending={ending} position={shown.position}/>
        </section>
      } else {
        <TurnCards game={game} shown={shown} mine={@mine}/>
      }
    </div>
    <div class="forest" id="track">
      <BoardView
        track={game.track}
        board={shown.position.board}
        roll={shown.roll}
        choice={@mine.choice}
        is_open={@mine.is_playing}
        has_peck={@mine.has_peck}
        on.choose={@mine.pick_step(value)}
      />
    </div>
    <div class="record">
      if shown.ending is none {
        <section class="card below">
          <PlayerList game={game} position={shown.position} moves={shown.moves}/>
        </section>
      }
      <section class="card melodies">
        winning_tune = shown.ending?.winning_tune()
        <PlayedRuns
          game={game}
          position={shown.position}
          tune={if winning_tune is none { game.my_tune } else { winning_tune }}
          tune_label={if winning_tune is none { "Your tune!" } else { "Winning tune" }}
          on.show_again={show_again(value)}
        />
      </section>
    </div>
  </main>
}

view TurnCards(game: GameView, shown: playback, mine: hand) {
  <section class="card headline" class.my-turn={shown.is_my_turn}>
    if shown.roll is some(roll) {
      <RollStatus roll={roll}/>
    } else if shown.position.turn() is some(turn) {
      <TurnStatus game={game} shown={shown} turn={turn}/>
    }
  </section>
  <section class="card">
    <TuneCard tune={game.my_tune} position={shown.position}/>
  </section>
  if mine.is_playing {
    <section class="card controls" aria-label="Your move">
      <TurnControls shown={shown} mine={mine}/>
    </section>
    <section class="card below">
      <ComingRuns board={shown.position.board} planned={mine.planned} tune={game.my_tune}/>
    </section>
  }
}
