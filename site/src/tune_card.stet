// A player's own tune, which they can cover if a rival is sitting beside them.
import icons { Icon }
import storage
import ../../share/music { Tune }
import ../../share/position { Position }
import ./melody { Melody }
import ./wording { sounded }

live cover = storage.slot("covered", false, area: :device)
pub live is_covered = @cover.value

// `tune` is none while it's covered.
pub view TuneCard(tune: Tune?, position: Position) {
  <div class="secret">
    <h2>"Your secret tune"</h2>
    <button
      class="ghost icon"
      aria-label="Cover my tune"
      aria-pressed={@is_covered}
      on.click={@cover.set(not @is_covered)}
    >
      <Icon name={if @is_covered { icons.eye_off } else { icons.eye }}/>
    </button>
    if tune is some(uncovered) {
      times_heard = uncovered.times_heard(position.melodies())
      <p class="notes"><Melody notes={uncovered.notes()}/></p>
      <p class="heard" class.muted={times_heard == 0} class.success={times_heard > 0}>
        {sounded(times_heard)}
      </p>
    } else {
      <p class="notes muted">"• • •"</p>
      <p class="heard muted">"Covered up"</p>
    }
  </div>
}
