// The two ways into a game: hosting one, and entering a friend's code.
import calls
import router
import ../../share/game_code
import ../../share/pace { Pace }
import ../../share/position { pecks_each }
import ../../share/track { Track }
import ../../src/lobby
import ./track_picture { Thumbnail }

pub view HostForm() {
  var track = Track.oak
  var pace = Pace.leisurely
  var has_woodpecker = false

  <form
    class="card"
    on.submit={
      code = await Server.lobby.host(@track, @pace, @has_woodpecker)
      router.push("/games/{code}")
    }
  >
    <h2>"Host a game"</h2>
    <div class="tracks" role="group" aria-label="Track">
      for choice in Track.all {
        <button
          type="button"
          class="plain track"
          aria-label={choice.title}
          aria-pressed={choice == @track}
          on.click={@track = choice}
        >
          <span class="forest"><Thumbnail track={choice}/></span>
          <strong>{choice.title}</strong>
          <small class="muted">{choice.summary}</small>
        </button>
      }
    </div>
    <div>
      <label>
        <input type="checkbox" aria-describedby="woodpecker-hint" checked={edit @has_woodpecker}/>
        "Woodpecker"
      </label>
      <small class="muted" id="woodpecker-hint">
        "Each player may change {pecks_each} notes, so a blocked tune can come back."
      </small>
    </div>
    <div class="last-row">
      <label>
        "Pace"
        <select value={edit @pace}>
          for choice in Pace.all {
            <option value={choice.name}>"{choice.title}: {choice.limit}"</option>
          }
        </select>
      </label>
      <button class="primary">"Set up the track"</button>
    </div>
  </form>
}

pub view CodeForm() {
  fn open_game(code: Text) {
    found = game_code.parse(code)
      else fail calls.invalid("A code has eight letters and digits, like MK7D-X2RW.", field: "code")
    router.push("/games/{found}")
  }

  <form class="card" on.submit={open_game(form)}>
    <h2>"Join a friend"</h2>
    <div class="last-row code">
      <div>
        <input
          name="code"
          aria-label="Game code"
          placeholder="Their game’s code"
          required
          autocomplete="off"
        />
      </div>
      <button>"Find the game"</button>
    </div>
  </form>
}
