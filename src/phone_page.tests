// Each screen fits the width of a phone.
import test_tabs { css }
import server/scenarios
import ./account { joined }
import ./helpers/players {
  fill_in_turn, first_steps, gathered, ids_in, long_name, pecks, releases, started,
}
import ./helpers/viewport { open_sized, sized }
import ./lobby
import ./main { play }
import ./playing

with scenarios, test_tabs

test "each screen fits a small phone, even with a long name and a full melody" {
  set_time_limit(3m)
  play(() => {
    people = [joined("ann"), joined(long_name)]
    (waiting, playing, ended) = (gathered(people), started(people), started(people))
    fill_in_turn(people, playing, [1, 2, 3, 4, 5, 6, 10, 11, 12], :c)
    releases(people[1], playing)
    releases(people[0], playing)
    people[0].send(Server.playing.resign(ended))
    rematch = people[0].send(Server.lobby.rematch(ended))
    people[1].send(Server.lobby.join(rematch))
    people[0].send(Server.lobby.remove_player(rematch, ids_in(people[0], rematch)[1]))

    tab = sized(people[0].open_tab("/"), :narrow_phone).tab
    expect not tab.overflows_horizontally(css("html"))
    for code in [waiting, playing, ended, rematch] {
      tab.visit("/games/{code}")
      expect not tab.overflows_horizontally(css("html"))
    }

    tab.click("How to play")
    expect not tab.overflows_horizontally(css("dialog"))
  })
}

test "a peck can be read and made on a small phone, even with a long name" {
  set_time_limit(3m)
  play(() => {
    people = [joined("ann"), joined(long_name)]
    code = started(people, has_woodpecker: true)
    fill_in_turn(people, code, first_steps(21), :c)
    for turn in 1..=5 { pecks(people[turn % 2], code, 10 + turn, :d) }

    tab = open_sized(people[0], code, :narrow_phone).tab
    tab.tap("Note G")
    tab.tap("Step 10")
    for part in ["html", ".controls", ".peck", ".players"] {
      expect not tab.overflows_horizontally(css(part))
    }

    tab.tap("Peck step 10 from C to G")
    expect tab.is_visible("You pecked step 10 from C to G.")
  })
}
