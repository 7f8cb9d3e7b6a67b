// Where players gather before a game.
import browser
import calls { Seen }
import icons { Icon }
import router
import widgets/dialog
import widgets/toasts
import ../../share/animal { Animal }
import ../../share/position { max_players, min_players, pecks_each, Seat }
import ../../src/games { GameView, Player }
import ../../src/lobby
import ../../src/playing
import ./face { Face }
import ./track_picture { Thumbnail }

pub view Lobby(game: GameView) {
  live is_full = game.players.size >= max_players

  <main class="lobby">
    <div class="forest"><Thumbnail track={game.track}/></div>
    <div class="stack">
      <hgroup>
        <h1>
          if game.is_host { "Gather your friends" } else { "{game.players[0].name}'s game" }
        </h1>
        <p>"{game.track.title} · {game.pace.limit}"</p>
        if game.has_woodpecker { <p>"Woodpecker: {pecks_each} pecks each"</p> }
      </hgroup>
      if game.my_seat is not none { <Invitation code={game.code}/> }
      <section class="card stack">
        <div class="row">
          <h2>"Players"</h2>
          <p class="end muted">"{game.players.size} of {max_players} seats taken"</p>
        </div>
        <ol class="seats" tabindex="-1">
          for seat, player in game.players { <SeatRow game={game} seat={seat} player={player}/> }
        </ol>
        if game.is_host and not @is_full { <AnimalButtons game={game}/> }
      </section>
      if not game.kept_out.is_empty() { <KeptOut game={game}/> }
      <div class="row">
        if game.is_host {
          <HostButtons game={game}/>
        } else if game.my_seat is not none {
          <p role="status">"You're in. Waiting for {game.players[0].name} to start…"</p>
          <button
            class="ghost end"
            on.click={
              await Server.lobby.leave(game.code)
              router.push("/")
            }
          >
            "Leave"
          </button>
        } else if game.is_kept_out {
          <p class="alert" role="status">"The host has removed you from this game."</p>
        } else if @is_full {
          <p class="alert">"Every seat in this game is taken."</p>
        } else {
          <button class="primary large" on.click={await Server.lobby.join(game.code)}>
            "Take a seat"
          </button>
        }
      </div>
    </div>
  </main>
}

view Invitation(code: Str) {
  <section class="card row">
    <div>
      <p class="muted">"Friends can join with this code"</p>
      <p class="code">{code}</p>
    </div>
    <button class="end" on.click={await copy_link(code)}>
      <Icon name={icons.link}/>"Copy the link"
    </button>
  </section>
}

fn copy_link(code: Text) {
  if await Clipboard.write("{window.location.origin}/games/{code}") {
    toasts.show("The link is copied. Send it to your friends.", kind: :success)
  } else {
    toasts.show("This browser wouldn't copy it. Send this page's address instead.", kind: :warning)
  }
}

view SeatRow(game: GameView, seat: Seat, player: Player) {
  <li>
    <Face player={player}/>
    <strong>{player.name}</strong>
    if seat == 0 { <span class="badge">"Host, plays first"</span> }
    if game.is_host and seat > 0 {
      <button
        class="ghost icon end"
        aria-label="Remove {player.name}"
        on.click={await Server.lobby.remove_player(game.code, player.id)}
      >
        <Icon name={icons.x}/>
      </button>
    }
  </li>
}

view AnimalButtons(game: GameView) {
  <div class="animals">
    for animal in Animal.all {
      <button
        aria-label="Add {animal.title}"
        disabled={game.players.any(player => player.animal == animal)}
        on.click={await Server.lobby.seat_animal(game.code, animal)}
      >
        <span class="portrait">{animal.face}</span>
        <span>"Add {animal.title}"</span>
        <small class="muted">{animal.manner}</small>
      </button>
    }
  </div>
}

view KeptOut(game: GameView) {
  <section class="card stack">
    <h2>"Kept out"</h2>
    <ul class="kept-out" tabindex="-1">
      for player in game.kept_out {
        <li>
          <Face player={player}/>
          <strong>{player.name}</strong>
          <button
            class="end"
            aria-description={player.name}
            on.click={await Server.lobby.let_back_in(game.code, player.id)}
          >
            "Let back in"
          </button>
        </li>
      }
    </ul>
  </section>
}

view HostButtons(game: GameView) {
  live needs_players = game.players.size < min_players

  // allow(unchecked-edit): the host is watching the seats fill, and needn't confirm each arrival
  live seated = Seen.of(game.players.map(player => player.id))

  <button
    class="primary large"
    disabled={@needs_players}
    on.click={await Server.playing.start(game.code, @seated)}
  >
    "Start the game"
  </button>
  if @needs_players { <p class="muted">"You need a rival first."</p> }
  <button class="ghost end" on.click={call_off(game.code)}>"Call it off"</button>
}

action call_off(code: Text) {
  skip if running

  is_sure = await dialog.confirm(
    "Call this game off?",
    detail: "Its code will stop working.",
    accept: "Yes, call it off",
    is_destructive: true,
  )
  if not is_sure { return }
  await Server.lobby.call_off(code)
  router.replace("/")
}
