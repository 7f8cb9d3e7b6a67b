// A game's headline comes into view when the game ends.
import test_tabs { css }
import server/scenarios { becomes_true, wait }
import ./account { joined }
import ./helpers/players { gathered, lay_in_turn, play_pair, release_in_turn, releases, starts }
import ./helpers/viewport { open_sized, ScreenSize }
import ./lobby
import ./main { play_dealing }
import ./playing

with scenarios, test_tabs

fn headline(text: Str) -> Text { css("h1", text: text) }

test "the winner comes into view once the ball has stopped" {
  set_time_limit(3m)
  (size, pixels) = each((ScreenSize.phone, 110.0), (:phone, 5.0), (:sideways, 160.0))
  play_pair(track: :oak, (ann, bo, code) => {
    lay_in_turn([ann, bo], code, [1, 2, 3, 4, 5, 6, 21], "C E G C E G A")
    bos = open_sized(bo, code, size)
    bos.scroll_down(pixels)
    expect bos.shows(css(".moves button"))
    bos.click_in_place("Release the ball")
    wait(3s)
    expect bos.scrolled() == pixels and not bos.tab.has_text(css("body"), "wins")
    expect becomes_true(2s, () => bos.tab.is_visible("ann wins!"))
    expect bos.shows(headline("ann wins!"))
  })
}

test "neither a replay nor a rematch takes the page back to the headline" {
  set_time_limit(3m)
  play_pair(track: :oak, (ann, bo, code) => {
    lay_in_turn([ann, bo], code, [1, 2, 3, 4, 5, 6, 21], "C E G C E G A")
    bos = open_sized(bo, code, :phone)
    bos.click_in_place("Release the ball")
    expect becomes_true(5s, () => bos.shows(headline("ann wins!")))

    bos.scroll_down(2000.0)
    bos.tab.click("Replay run 1")
    at_track = bos.scrolled()
    expect bos.shows(css(".board"))
    wait(5s)
    _ = ann.send(Server.lobby.rematch(code))
    expect becomes_true(2s, () => bos.tab.is_visible("Join ann's rematch"))
    expect bos.scrolled() == at_track and not bos.shows(headline("ann wins!"))
  })
}

test "a win by resignation and a draw come into view too" {
  set_time_limit(3m)
  is_draw = each(false, true)
  play_pair(track: :oak, (ann, bo, code) => {
    if is_draw { release_in_turn([ann, bo], code, runs: 7) }

    bos = open_sized(bo, code, :phone)
    bos.scroll_down(110.0)
    if is_draw {
      bos.click_in_place("Release the ball")
    } else {
      ann.send(Server.playing.resign(code))
    }

    wait(5s)
    expect bos.shows(headline(if is_draw { "It's a draw" } else { "You win!" }))
  })
}

type Finish = my_run | rivals_run | time_out | draw | rival_resigns | i_resign | straight_from_lobby

test "any ending's headline comes into view, once, on any screen and from anywhere on the page" (
  finish: Finish,
  screen: ScreenSize,
  scrolls: [u8; 2],
  is_hidden: Bool,
  has_long_name: Bool,
) {
  set_time_limit(3m)
  play_dealing(["C E G", "D A C"], () => {
    name: Str = if has_long_name {
      "Wolfeschlegelsteinhausenbergerdorff-the-Younger"
    } else {
      "ann"
    }

    people = [joined(name), joined("bo")]
    (ann, bo) = (people[0], people[1])
    code = gathered(people, :oak, :brisk)
    if finish != :straight_from_lobby { starts(ann, code) }
    match finish {
      :my_run => lay_in_turn(people, code, [1, 2, 3, 4, 5, 6, 21], "C E G C E G A")
      :rivals_run | :time_out => lay_in_turn(people, code, [1, 2, 3, 4, 5, 6], "C E G C E G")
      :draw => release_in_turn(people, code, runs: 7)
      else => {}
    }

    bos = open_sized(bo, code, screen)
    bos.scroll_down(F64(scrolls[0]) * 4.0)
    if finish == :i_resign {
      for button in ["Resign", "Yes, resign"] { bos.tab.click(button) }
    }

    if is_hidden or finish == :straight_from_lobby { bos.tab.hide() }
    match finish {
      :my_run | :draw => releases(bo, code)
      :rivals_run => releases(ann, code)
      :time_out => wait(2m)
      :rival_resigns => ann.send(Server.playing.resign(code))
      :i_resign => {}
      :straight_from_lobby => {
        starts(ann, code)
        ann.send(Server.playing.resign(code))
      }
    }

    wait(15s)
    bos.tab.show()
    expect bos.shows(headline(match finish {
      :draw => "It's a draw"
      :rival_resigns | :straight_from_lobby => "You win!"
      else => "{name} wins!"
    }))

    bos.scroll_down(F64(scrolls[1]) * 4.0)
    left_at = bos.scrolled()
    bos.tab.hide()
    bos.tab.show()
    wait(5s)
    expect bos.scrolled() == left_at
  })
}
