// These need layout, so they run in Chromium.
import test_tabs { css }
import server/scenarios { becomes_true }
import ./account { joined }
import ./helpers/game_tab { line, open_game, wins }
import ./helpers/players {
  fill_in_turn, first_steps, gathered, ids_in, lay_in_turn, lays, pecks, play_pair, releases,
  started,
}
import ./lobby
import ./main { play }
import ./playing

with scenarios, test_tabs

test "each screen fits a small phone, even with a long name and a full melody" {
  set_time_limit(3m)
  play(() => {
    people = [joined("ann"), joined("Wolfeschlegelsteinhausenbergerdorff-the-Younger")]
    (waiting, playing, ended) = (gathered(people), started(people), started(people))
    fill_in_turn(people, playing, [1, 2, 3, 4, 5, 6, 10, 11, 12], :c)
    releases(people[1], playing)
    releases(people[0], playing)
    people[0].send(Server.playing.resign(ended))
    rematch = people[0].send(Server.lobby.rematch(ended))
    people[1].send(Server.lobby.join(rematch))
    people[0].send(Server.lobby.remove_player(rematch, ids_in(people[0], rematch)[1]))

    tab = people[0].open_tab("/")
    tab.resize(360, 700)
    expect not tab.overflows_horizontally(css("html"))
    for code in [waiting, playing, ended, rematch] {
      tab.visit("/games/{code}")
      expect not tab.overflows_horizontally(css("html"))
    }

    tab.click("How to play")
    expect not tab.overflows_horizontally(css("dialog"))
  })
}

test "a peck can be read and made on a small phone, even with a long name" {
  set_time_limit(3m)
  play(() => {
    people = [joined("ann"), joined("Wolfeschlegelsteinhausenbergerdorff-the-Younger")]
    code = started(people, has_woodpecker: true)
    fill_in_turn(people, code, first_steps(21), :c)
    for turn in 1..=5 { pecks(people[turn % 2], code, 10 + turn, :d) }

    tab = open_game(people[0], code)
    tab.resize(360, 700)
    tab.tap("Note G")
    tab.tap("Step 10")
    for part in ["html", ".controls", ".peck", ".players"] {
      expect not tab.overflows_horizontally(css(part))
    }

    tab.tap("Peck step 10 from C to G")
    expect tab.is_visible("You pecked step 10 from C to G.")
  })
}

test "the line is in view with the buttons, which don't shift as it comes and goes" {
  set_time_limit(3m)
  (width, height) = each((390, 844), (390, 664), (320, 568))
  play_pair(has_woodpecker: true, (ann, bo, code) => {
    lay_in_turn([ann, bo], code, [1, 2, 3], "C E G")
    tab = open_game(ann, code)
    tab.resize(width, height)
    buttons = tab.bounding_boxes(css(".moves button"))
    expect line(tab) == ""

    releases(bo, code)
    expect becomes_true(6s, () => line(tab) == wins)
    expect tab.bounding_boxes(css(".moves button")) == buttons

    // The controls stick to the bottom, and scroll off the top, so the line is the last to leave.
    (shown, release) = (tab.bounding_box(css(".advice")), tab.bounding_box("Release the ball"))
    expect release.y + release.height <= shown.y and shown.y + shown.height <= F64(height)
    expect shown.height < release.height / 2.0 and not tab.overflows_horizontally(css(".controls"))

    // A tall phone still has room for the whole track.
    if height == 844 {
      expect not tab.bounding_box(css(".forest")).overlaps(tab.bounding_box(css(".controls")))
    }

    lays(ann, code, 15, :d)
    pecks(bo, code, 2, :a)
    expect becomes_true(3s, () => tab.is_visible("bo pecked step 2 from E to A."))
    expect line(tab) == "" and tab.bounding_boxes(css(".moves button")) == buttons
  })
}

test "a peck's button keeps the change of note on one row, and stays where it was" {
  set_time_limit(3m)
  play_pair(has_woodpecker: true, (ann, bo, code) => {
    lay_in_turn([ann, bo], code, [1, 2, 3], "C E G")
    releases(bo, code)
    tab = open_game(ann, code)
    tab.resize(390, 844)
    buttons = tab.bounding_boxes(css(".moves button"))
    tab.tap("Note A")
    tab.tap("Step 2")
    expect line(tab) == wins and tab.bounding_boxes(css(".moves button")) == buttons

    button = tab.bounding_box("Peck step 2 from E to A")
    change = tab.bounding_box(css(".change", text: "from E to A"))
    expect change.height < button.height / 2.0
    expect button.x <= change.x and change.x + change.width <= button.x + button.width
  })
}
