// The players, with the notes that each has laid or pecked in. Those are the best clue to their
// tunes.
import widgets/dialog
import ../../share/music { Note }
import ../../share/position { Move, Position, Seat }
import ../../src/games { GameView }
import ../../src/playing
import ./face { Face }
import ./melody { Melody }

pub view PlayerList(game: GameView, position: Position, moves: [Move]) {
  <div class="row">
    <h2>"Players"</h2>
    if game.my_seat is some(seat) and position.playing.has(seat) {
      <button class="ghost small end" on.click={await resign(game.code)}>"Resign"</button>
    }
  </div>
  <ol class="players">
    for seat, player in game.players {
      (laid, pecked) = notes_laid_and_pecked(moves, seat)
      <li aria-current={if position.turn() == seat { "true" }}>
        <Face player={player}/>
        <div>
          <strong>
            {player.name} if game.my_seat == seat { " (you)" }
          </strong>
          <small class="muted">
            if not position.playing.has(seat) {
              "Resigned"
            } else if laid.is_empty() {
              "No notes laid"
            } else {
              "Laid " <Melody notes={laid}/>
            }
            if position.playing.has(seat) and not pecked.is_empty() {
              <span class="pecked">"Pecked " <Melody notes={pecked}/></span>
            }
          </small>
          if game.has_woodpecker {
            <small class="muted pecks">
              "{position.pecks_left(seat).with_noun("peck", "pecks")} left"
            </small>
          }
        </div>
      </li>
    }
  </ol>
}

fn notes_laid_and_pecked(moves: [Move], seat: Seat) -> (List<Note>, List<Note>) {
  var laid = List<Note>(), pecked = List<Note>()
  for move in moves {
    if move.seat != seat { continue }
    if move.action is :lay(_, note) { laid.push(note) }
    if move.action is :peck(_, note) { pecked.push(note) }
  }

  (laid, pecked)
}

fn resign(code: Text) {
  is_sure = await dialog.confirm(
    "Resign from this game?",
    detail: "Your notes stay on the track, but your tune can no longer win.",
    accept: "Yes, resign",
    is_destructive: true,
  )
  if is_sure { await Server.playing.resign(code) }
}
