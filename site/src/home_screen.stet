// The first screen has a player's games, and the ways into a new one.
import widgets/relative_time { RelativeTime }
import ../../src/overview { Standing, Summary }
import ./layout { PlayerLayout }
import ./new_game { CodeForm, HostForm }
import ./track_picture { Thumbnail }

view HomeScreen() at "/" in PlayerLayout {
  live mine = await Server.overview.mine()

  <main class="home">
    <div class="stack">
      <h1>"Your games"</h1>
      if @mine.unfinished.is_empty() {
        <p class="empty">
          "The forest is quiet. Host a game for your friends, or play one against the animals."
        </p>
      } else {
        <ul class="games unfinished">
          for game in @mine.unfinished { <GameRow game={game}/> }
        </ul>
      }
    </div>
    <div class="stack new"><HostForm/><CodeForm/></div>
    if @mine.played > 0 {
      <div class="stack">
        <div class="row">
          <h2>"Finished"</h2>
          <p class="end muted">"You've won {@mine.won} of {@mine.played}"</p>
        </div>
        <ul class="games finished">
          for game in @mine.finished { <GameRow game={game}/> }
        </ul>
      </div>
    }
  </main>
}

view GameRow(game: Summary) {
  <li>
    <a href="/games/{game.code}">
      <span class="forest"><Thumbnail track={game.track}/></span>
      <span class="about">
        <strong>
          if game.rivals.is_empty() { "Just you so far" } else { "With {game.rivals.join(", ")}" }
        </strong>
        <small class="muted">
          "{game.track.title} · " <RelativeTime at={game.since} is_past={true}/>
        </small>
      </span>
      <span
        class="badge"
        class.warning={game.standing is :my_turn}
        class.success={game.standing is :won}
      >
        {describe(game.standing)}
      </span>
    </a>
  </li>
}

fn describe(standing: Standing) -> Text {
  match standing {
    :gathering => "Not started"
    :my_turn => "Your turn"
    :waiting_for(name) => "{name}'s turn"
    :resigned => "You resigned"
    :won => "You won"
    :lost_to(name) => "{name} won"
    :drawn => "Draw"
  }
}
