// What a screen reader is told of a game.
import test_tabs { BrowserTab, css }
import server/scenarios { becomes_true, wait }
import ./account { joined }
import ./advice_page { lay_in_turn, play_pair }
import ./main { play }
import ./playing { releases, started }
import ./table_page { open_game }

with scenarios, test_tabs

// A screen reader may skip a status line that arrives with its text, so there's always just the
// one.
fn announced(tab: BrowserTab) -> Text {
  lines = tab.texts(css(".shell [role=status]"))
  expect lines.size == 1
  copy lines[0]
}

// Waits for a new announcement, which mustn't come while the ball is rolling.
fn next_announced(tab: BrowserTab, after: Str) -> Text {
  expect becomes_true(8s, () => announced(tab) != after)
  expect not tab.is_visible("The ball is rolling…")
  announced(tab)
}

test "a run is announced with its notes and whose turn it is, and then so is the win" {
  play_pair((ann, bo, code) => {
    lay_in_turn([ann, bo], code, [1, 2, 3], "C E G")
    tab = open_game(ann, code)
    tab.click("Cover my tune")
    laid = announced(tab)
    releases(bo, code)
    ran = next_announced(tab, laid)
    expect ran == "bo released the ball. Run 1 played C E G. Your turn."

    tab.click("Release the ball")
    expect next_announced(tab, ran)
      == "You released the ball. Run 2 played C E G. You win! C E G sounded for the second time on run 2."
  })
}

test "a time-out on an empty track is announced as silence" {
  play(() => {
    (ann, bo) = (joined("ann"), joined("bo"))
    tab = open_game(bo, started([ann, bo], :sapling, :brisk))
    before = announced(tab)
    wait(119s)
    expect next_announced(tab, before)
      == "ann ran out of time, so the ball rolled. Run 1: Silence. Your turn."
  })
}
