// Scenes run the real main on a simulated network, disk and clock.
import clock { FakeClock }
import time
import server/scenarios
import ../share/music { all_tunes, Tune, tune_of }
import ./account { joined }  // so that stet eval has it

// Starts the server and runs a scene.
pub fn play(scene: fn()) { scenarios.run(main, settings: scene_settings(), scene) }

// The same, but the server's clock is ahead of every device's. `move_clock` would move them all.
pub fn play_with_server_ahead(by: Duration, scene: fn()) {
  scenarios.run(() => main_ahead(by), settings: scene_settings(), scene)
}

fn main_ahead(by: Duration) -> u8 {
  with Clock = FakeClock { ms: (Clock.now() + by).ms() } { main() }
}

// The same, but each game deals these tunes, such as "C E G", to its first seats.
pub fn play_dealing(tunes: [Str], scene: fn()) {
  deck = StackedDeck { tunes: tunes.map(letters => tune_of(letters)) }
  scenarios.run(() => main_dealing(deck), settings: scene_settings(), scene)
}

fn main_dealing(deck: StackedDeck) -> u8 {
  with Random = copy deck { main() }
}

data StackedDeck { tunes: List<Tune> }

// `tunes.draw` picks one of 60 tunes, then one of the other 59, and so on.
StackedDeck is Random {
  forward bytes

  fn below(self, n: Int) -> Int {
    var deck = all_tunes()
    for tune in @tunes {
      index = deck.find(tune) else panic("the tunes differ")
      if n == deck.size { return index }
      _ = deck.swap_remove(index)
    }

    Random.below(n)
  }
}

// A time such as "10:00:00", on the day that each scene starts, just after 09:00.
pub fn today_at(time_of_day: Str) -> Moment {
  time.parse("2027-03-01T{time_of_day}Z") else panic("that isn't a time of day")
}

pub fn wait_until(time_of_day: Str) { scenarios.wait(today_at(time_of_day) - Clock.now()) }

// Every scene has an admin, and a mail relay from which `joined` reads its codes.
fn scene_settings() -> List<Text> {
  [
    "ADMIN_EMAIL=admin@example.com",
    "ADMIN_PASSWORD=a-password",
    "SMTP={scenarios.mail_relay_address("smtp")}",
    "MAIL_FROM=app@example.com",
    "SITE_URL=https://app.example",
  ]
}
