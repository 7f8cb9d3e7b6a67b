// These need layout, so they run in Chromium.
import test_tabs { css }
import server/scenarios
import ./account { joined }
import ./lobby { gathered, ids_in }
import ./main { play }
import ./playing { lays, pecks, releases, started }
import ./table_page { open_game }

with scenarios, test_tabs

test "each screen fits a small phone, even with a long name and a full melody" {
  set_time_limit(3m)
  play(() => {
    people = [joined("ann"), joined("Wolfeschlegelsteinhausenbergerdorff-the-Younger")]
    (waiting, playing, ended) = (gathered(people), started(people), started(people))
    for turn, step in [1, 2, 3, 4, 5, 6, 10, 11, 12] { lays(people[turn % 2], playing, step, :c) }
    releases(people[1], playing)
    releases(people[0], playing)
    people[0].send(Server.playing.resign(ended))
    rematch = people[0].send(Server.lobby.rematch(ended))
    people[1].send(Server.lobby.join(rematch))
    people[0].send(Server.lobby.remove_player(rematch, ids_in(people[0], rematch)[1]))

    tab = people[0].open_tab("/")
    tab.resize(360, 700)
    expect not tab.overflows_horizontally(css("html"))
    for code in [waiting, playing, ended, rematch] {
      tab.visit("/games/{code}")
      expect not tab.overflows_horizontally(css("html"))
    }

    tab.click("How to play")
    expect not tab.overflows_horizontally(css("dialog"))
  })
}

test "a peck can be read and made on a small phone, even with a long name" {
  set_time_limit(3m)
  play(() => {
    people = [joined("ann"), joined("Wolfeschlegelsteinhausenbergerdorff-the-Younger")]
    code = started(people, has_woodpecker: true)
    for turn in 0..21 { lays(people[turn % 2], code, turn + 1, :c) }
    for turn in 1..=5 { pecks(people[turn % 2], code, 10 + turn, :d) }

    tab = open_game(people[0], code)
    tab.resize(360, 700)
    tab.tap("Note G")
    tab.tap("Step 10")
    for part in ["html", ".controls", ".peck", ".players"] {
      expect not tab.overflows_horizontally(css(part))
    }

    tab.tap("Peck step 10 from C to G")
    expect tab.is_visible("You pecked step 10 from C to G.")
  })
}
