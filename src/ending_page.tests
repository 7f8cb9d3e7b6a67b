// The end of a game: what its players are told, and that the headline comes into view.
import test_tabs { css }
import server/scenarios { becomes_true, wait }
import ../share/music { spell }
import ./account { joined }
import ./helpers/game_tab { forecast_on, melodies, open_game, plays }
import ./helpers/players {
  first_steps, gathered, lay_in_turn, long_name, play_pair, play_trio, release_in_turn, releases,
  started, starts, tune_dealt,
}
import ./helpers/viewport { open_sized, ScreenSize }
import ./lobby
import ./main { play, play_dealing }
import ./playing

with scenarios, test_tabs

test "the winner and the tunes are shown once the ball has reached the pond" {
  play(() => {
    people = [joined("ann"), joined("bo")]
    code = started(people)
    tunes = people.map(person => tune_dealt(person, code).notes())
    lay_in_turn(people, code, [1, 2, 3], spell(tunes[1]))
    releases(people[1], code)

    (anns, bos) = (open_game(people[0], code), open_game(people[1], code))
    anns.click("Release the ball")
    wait(2s)
    expect not anns.is_visible("bo wins!") and melodies(anns, ".revealed") == []
    expect becomes_true(4s, () => anns.is_visible("bo wins!") and bos.is_visible("You win!"))
    expect anns.is_visible("{spell(tunes[1])} sounded for the second time on run 2.")
    expect melodies(anns, ".revealed") == tunes.map(tune => spell(tune).replace(" ", ""))
    expect anns.texts(css(".revealed small")) == ["Hasn't sounded", "Sounded twice"]
    expect anns.texts(css(".played .success")) == ["Winning tune", "Winning tune"]
    expect not anns.is_visible("Release the ball") and not anns.is_visible("Resign")
  })
}

test "a tune that sounds three times in one run wins, and each sounding is counted and marked" {
  play_pair((ann, bo, code) => {
    lay_in_turn([ann, bo], code, first_steps(9), "C E G C E G C E G")
    tab = open_game(ann, code)
    releases(bo, code)
    expect becomes_true(6s, () => tab.is_visible("You win!"))
    expect tab.is_visible("C E G sounded for the second time on run 1.")
    expect tab.texts(css(".revealed small")) == ["Sounded 3 times", "Hasn't sounded"]
    expect melodies(tab, ".played") == ["CEGCEGCEG"] and tab.count(css(".played .in-tune")) == 9
  })
}

test "when two tunes get there in one run, the page says why only one has won" {
  play(() => {
    people = [joined("ann"), joined("bo")]
    code = started(people)
    (anns, bos) = (tune_dealt(people[0], code).notes(), tune_dealt(people[1], code).notes())
    lay_in_turn(people, code, first_steps(9), spell(bos + anns + anns))
    releases(people[1], code)
    releases(people[0], code)

    tab = open_game(people[0], code)
    expect tab.texts(css(".revealed small")) == ["Sounded twice", "Sounded twice"]
    expect tab.texts(css(".winner strong")) == ["bo"]
    expect tab.has_text(css(".outcome"), "on run 2, just ahead of another tune.")
  })
}

test "a draw and a resignation are each explained" {
  play(() => {
    people = [joined("ann"), joined("bo")]
    (drawn, given_up) = (started(people), started(people))
    release_in_turn(people, drawn, runs: 8)
    people[1].send(Server.playing.resign(given_up))

    tab = open_game(people[0], drawn)
    expect tab.is_visible("It's a draw")
    tab.visit("/games/{given_up}")
    expect tab.is_visible("You win!") and tab.is_visible("Everyone else resigned.")
  })
}

test "the winner comes into view once the ball has stopped" {
  set_time_limit(3m)
  (size, pixels) = each((ScreenSize.phone, 110.0), (:phone, 5.0), (:sideways, 160.0))
  play_pair(track: :oak, (ann, bo, code) => {
    lay_in_turn([ann, bo], code, [1, 2, 3, 4, 5, 6, 21], "C E G C E G A")
    bos = open_sized(bo, code, size)
    bos.scroll_down(pixels)
    expect bos.shows(css(".moves button"))
    bos.click_in_place("Release the ball")
    wait(3s)
    expect bos.scrolled() == pixels and not bos.tab.has_text(css("body"), "wins")
    expect becomes_true(2s, () => bos.tab.is_visible("ann wins!"))
    expect bos.shows_headline("ann wins!")
  })
}

test "someone who has resigned sees the result, and their tune has no part in its reason" {
  set_time_limit(3m)
  play_trio((ann, bo, cy, code) => {
    lay_in_turn([ann, bo, cy], code, [1, 2, 3, 4, 10], "A C E G G")
    releases(cy, code)
    cy.send(Server.playing.resign(code))
    (anns, cys) = (open_game(ann, code), open_sized(cy, code, :phone))
    cys.scroll_down(200.0)
    expect cys.scrolled() == 200.0 and forecast_on(anns) == plays

    anns.click("Release the ball")
    expect becomes_true(6s, () => cys.shows_headline("ann wins!"))
    expect cys.tab.texts(css(".outcome p")) == ["C E G sounded for the second time on run 2."]
    expect cys.tab.texts(css(".revealed small")) == ["Sounded twice", "Hasn't sounded", "Resigned"]
  })
}

test "neither a replay nor a rematch takes the page back to the headline" {
  set_time_limit(3m)
  play_pair(track: :oak, (ann, bo, code) => {
    lay_in_turn([ann, bo], code, [1, 2, 3, 4, 5, 6, 21], "C E G C E G A")
    bos = open_sized(bo, code, :phone)
    bos.click_in_place("Release the ball")
    expect becomes_true(5s, () => bos.shows_headline("ann wins!"))

    bos.scroll_down(2000.0)
    bos.tab.click("Replay run 1")
    at_track = bos.scrolled()
    expect bos.shows(css(".board"))
    wait(5s)
    _ = ann.send(Server.lobby.rematch(code))
    expect becomes_true(2s, () => bos.tab.is_visible("Join ann's rematch"))
    expect bos.scrolled() == at_track and not bos.shows_headline("ann wins!")
  })
}

test "a win by resignation and a draw come into view too" {
  set_time_limit(3m)
  is_draw = each(false, true)
  play_pair(track: :oak, (ann, bo, code) => {
    if is_draw { release_in_turn([ann, bo], code, runs: 7) }

    bos = open_sized(bo, code, :phone)
    bos.scroll_down(110.0)
    if is_draw {
      bos.click_in_place("Release the ball")
    } else {
      ann.send(Server.playing.resign(code))
    }

    wait(5s)
    expect bos.shows_headline(if is_draw { "It's a draw" } else { "You win!" })
  })
}

type Finish = my_run | rivals_run | time_out | draw | rival_resigns | i_resign | straight_from_lobby

test "any ending's headline comes into view, once, on any screen and from anywhere on the page" (
  finish: Finish,
  screen: ScreenSize,
  scrolls: [u8; 2],
  is_hidden: Bool,
  has_long_name: Bool,
) {
  set_time_limit(3m)
  play_dealing(["C E G", "D A C"], () => {
    name: Str = if has_long_name { long_name } else { "ann" }
    people = [joined(name), joined("bo")]
    (ann, bo) = (people[0], people[1])
    code = gathered(people, :oak, :brisk)
    if finish != :straight_from_lobby { starts(ann, code) }
    match finish {
      :my_run => lay_in_turn(people, code, [1, 2, 3, 4, 5, 6, 21], "C E G C E G A")
      :rivals_run | :time_out => lay_in_turn(people, code, [1, 2, 3, 4, 5, 6], "C E G C E G")
      :draw => release_in_turn(people, code, runs: 7)
      else => {}
    }

    bos = open_sized(bo, code, screen)
    bos.scroll_down(F64(scrolls[0]) * 4.0)
    if finish == :i_resign {
      for button in ["Resign", "Yes, resign"] { bos.tab.click(button) }
    }

    if is_hidden or finish == :straight_from_lobby { bos.tab.hide() }
    match finish {
      :my_run | :draw => releases(bo, code)
      :rivals_run => releases(ann, code)
      :time_out => wait(2m)
      :rival_resigns => ann.send(Server.playing.resign(code))
      :i_resign => {}
      :straight_from_lobby => {
        starts(ann, code)
        ann.send(Server.playing.resign(code))
      }
    }

    wait(15s)
    bos.tab.show()
    expect bos.shows_headline(match finish {
      :draw => "It's a draw"
      :rival_resigns | :straight_from_lobby => "You win!"
      else => "{name} wins!"
    })

    bos.scroll_down(F64(scrolls[1]) * 4.0)
    left_at = bos.scrolled()
    bos.tab.hide()
    bos.tab.show()
    wait(5s)
    expect bos.scrolled() == left_at
  })
}
