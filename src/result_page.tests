// A game's headline comes into view when the game ends.
import test_tabs { css }
import server/scenarios { becomes_true, wait }
import ./advice_page { lay_in_turn, play_pair }
import ./playing { releases }
import ./viewport { open_sized }
import ./lobby

with scenarios, test_tabs

fn headline(text: Str) -> Text { css("h1", text: text) }

test "the winner comes into view once the ball has stopped" {
  set_time_limit(3m)
  (size, pixels) = each(((390, 664), 110.0), ((390, 664), 5.0), ((844, 390), 140.0))
  play_pair(track: :oak, (ann, bo, code) => {
    lay_in_turn([ann, bo], code, [1, 2, 3, 4, 5, 6, 21], "C E G C E G A")
    bos = open_sized(bo, code, size)
    bos.scroll_down(pixels)
    expect bos.shows(css(".moves button"))
    bos.click_in_place("Release the ball")
    wait(3s)
    expect bos.scrolled() == pixels and not bos.tab.has_text(css("body"), "wins")
    expect becomes_true(2s, () => bos.tab.is_visible("ann wins!"))
    expect bos.shows(headline("ann wins!"))
  })
}

test "neither a replay nor a rematch takes the page back to the headline" {
  set_time_limit(3m)
  play_pair(track: :oak, (ann, bo, code) => {
    lay_in_turn([ann, bo], code, [1, 2, 3, 4, 5, 6, 21], "C E G C E G A")
    bos = open_sized(bo, code, (390, 664))
    bos.click_in_place("Release the ball")
    expect becomes_true(5s, () => bos.shows(headline("ann wins!")))

    bos.scroll_down(2000.0)
    bos.tab.click("Replay run 1")
    at_track = bos.scrolled()
    expect bos.shows(css(".board"))
    wait(5s)
    _ = ann.send(Server.lobby.rematch(code))
    expect becomes_true(2s, () => bos.tab.is_visible("Join ann's rematch"))
    expect bos.scrolled() == at_track and not bos.shows(headline("ann wins!"))
  })
}

test "a win by resignation and a draw come into view too" {
  set_time_limit(3m)
  is_draw = each(false, true)
  play_pair(track: :oak, (ann, bo, code) => {
    if is_draw {
      for turn in 0..7 { releases([ann, bo][turn % 2], code) }
    }

    bos = open_sized(bo, code, (390, 664))
    bos.scroll_down(110.0)
    if is_draw {
      bos.click_in_place("Release the ball")
    } else {
      ann.send(Server.playing.resign(code))
    }

    wait(5s)
    expect bos.shows(headline(if is_draw { "It's a draw" } else { "You win!" }))
  })
}
