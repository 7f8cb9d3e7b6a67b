// These need layout, so they run in Chromium.
import test_tabs { css }
import server/scenarios
import ./account { joined }
import ./lobby { gathered, ids_in }
import ./main { play }
import ./playing { lays, releases, started }

with scenarios, test_tabs

test "each screen fits a small phone, even with a long name and a full melody" {
  set_time_limit(3m)
  play(() => {
    people = [joined("ann"), joined("Wolfeschlegelsteinhausenbergerdorff-the-Younger")]
    (waiting, playing, ended) = (gathered(people), started(people), started(people))
    for turn, step in [1, 2, 3, 4, 5, 6, 10, 11, 12] { lays(people[turn % 2], playing, step, :c) }
    releases(people[1], playing)
    releases(people[0], playing)
    people[0].send(Server.playing.resign(ended))
    rematch = people[0].send(Server.lobby.rematch(ended))
    people[1].send(Server.lobby.join(rematch))
    people[0].send(Server.lobby.remove_player(rematch, ids_in(people[0], rematch)[1]))

    tab = people[0].open_tab("/")
    tab.resize(360, 700)
    expect not tab.overflows_horizontally(css("html"))
    for code in [waiting, playing, ended, rematch] {
      tab.visit("/games/{code}")
      expect not tab.overflows_horizontally(css("html"))
    }

    tab.click("How to play")
    expect not tab.overflows_horizontally(css("dialog"))
  })
}
