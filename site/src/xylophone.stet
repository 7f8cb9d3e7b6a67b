// The sound of a wooden bar, and the button that turns it off.
import browser
import icons { Icon }
import storage
import ../../share/music { Note }

live muted = storage.slot("muted", false, area: :device)
var audio: AudioContext? = none

pub fn start() {
  if @audio is none and not @muted.value and window.supports("AudioContext") {
    @audio = AudioContext()
  }
}

// A browser may hold the sound back until a click or a key press, so call this for each of those.
pub fn wake() {
  start()
  if @audio is some(context) and context.state is not :running { resume(context) }
}

action resume(context: AudioContext) {
  overlap if running

  // The game can be played in silence, so there's no need to report a refusal.
  await context.resume() catch _ {}
}

pub fn strike(note: Note) {
  context = @audio else return

  // Notes that were struck while the sound was suspended would all come out at once later.
  if @muted.value or context.state is not :running { return }

  // A xylophone's bar has an overtone at three times its pitch, and a brief knock above that.
  ring(context, note.hertz, loudness: 0.35, seconds: 0.9)
  ring(context, note.hertz * 3.0, loudness: 0.1, seconds: 0.22)
  ring(context, note.hertz * 6.3, loudness: 0.04, seconds: 0.06)
}

// The woodpecker drums on the bar, which rings with its new note.
pub fn peck(note: Note) {
  context = @audio else return
  if @muted.value or context.state is not :running { return }
  for delay in [0.0, 0.06, 0.12, 0.18] {
    ring(context, 1400.0, loudness: 0.3, seconds: 0.04, delay: delay)
  }

  strike(note)
}

fn ring(context: AudioContext, hertz: F64, loudness: F64, seconds: F64, delay: F64 = 0.0) {
  now = context.current_time + delay
  (tone, volume) = (OscillatorNode(context, frequency: hertz), GainNode(context))
  volume.gain.set_value_at_time(loudness, now)
  volume.gain.exponential_ramp_to_value_at_time(0.0005, now + seconds)
  tone.connect(volume)
  volume.connect(context.destination)
  tone.start(now)
  tone.stop(now + seconds)
}

pub view MuteButton() {
  <button
    class="ghost icon"
    aria-label="Mute"
    aria-pressed={@muted.value}
    on.click={
      @muted.set(not @muted.value)
      wake()
    }
  >
    <Icon name={if @muted.value { icons.volume_x } else { icons.volume_2 }}/>
  </button>
}
