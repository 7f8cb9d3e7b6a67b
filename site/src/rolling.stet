// Moves the ball down a track in real time, and sounds its notes.
import ../../share/board { Board }
import ../../share/track { Track }
import ./roll { Roll }
import ./xylophone

pub const hop_time = 280ms  // board_view.css has this too.
const splash_time = 500ms

pub helper ball(track: Track) {
  pub var roll: Roll? = none

  pub fn run_down(board: Board) {
    var rolling = Roll(track, board)
    @roll = copy rolling
    while not rolling.is_in_pond() {
      await sleep(hop_time)
      if rolling.hop() is some(note) { xylophone.strike(note) }
      @roll = copy rolling
    }

    await sleep(splash_time)
    @roll = none
  }
}
