// Picking a note by typing its letter.
import test_tabs { BrowserTab, css }
import server/scenarios { wait }
import ../share/music { Note }
import ./helpers/game_tab { lay_on_page, open_game }
import ./helpers/players { moves_in, play_pair, releases }

with scenarios, test_tabs

test "a letter picks its note after the rules or Mute, but not while the rules are open" {
  set_time_limit(2m)
  play_pair((ann, _, code) => {
    tab = open_game(ann, code)
    tab.click("How to play")
    tab.press("d")
    tab.click("Got it")
    expect tab.is_visible("Pick a note")
    tab.press("e")
    tab.click("Step 1")
    expect tab.is_visible("Lay E on step 1")

    tab.click("Mute")
    tab.press("g")
    expect tab.is_visible("Lay G on step 1")

    tab.click("How to play")
    tab.press("escape")
    tab.press("a")
    expect tab.is_visible("Lay A on step 1") and moves_in(ann, code).is_empty()
  })
}

fn picked(tab: BrowserTab) -> Text { tab.texts(css(".key[aria-pressed=true]")).join("") }

type Use =
  | rules
  | rules_escaped
  | mute
  | menu
  | menu_escaped
  | cover
  | key
  | step
  | lay
  | release
  | replay
  | resign_declined
  | leave_and_come_back

// A letter is typed along the way, wherever it should pick nothing.
fn use(tab: BrowserTab, what: Use) {
  match what {
    :rules | :rules_escaped => {
      tab.click("How to play")
      tab.press("d")
      if what == :rules { tab.click("Got it") } else { tab.press("escape") }
    }
    :menu | :menu_escaped => {
      tab.click("Account menu")
      tab.press("d")
      if what == :menu { tab.click(css("body")) } else { tab.press("escape") }
    }
    :resign_declined => {
      tab.click("Resign")
      tab.press("d")
      tab.click("Cancel")
    }
    :leave_and_come_back => {
      tab.click("Forest Xylophone")
      tab.press("d")
      tab.type("Game code", "cadge")
      expect tab.value("Game code") == "cadge"
      tab.back()
    }
    :mute => tab.click("Mute")
    :cover => tab.click("Cover my tune")
    :key => tab.click("Note C")
    :step => tab.click("Step 2")
    :lay => lay_on_page(tab, 2, :c)
    :release => tab.click("Release the ball")
    :replay => tab.click("Replay run 1")
  }
}

test "a letter picks its note whichever button was used last, but not in a dialog, a menu or a field" {
  set_time_limit(2m)
  what = each(Use.all)
  play_pair((ann, bo, code) => {
    releases(ann, code)
    releases(bo, code)
    tab = open_game(ann, code)

    // This moves to Chromium, so the focus goes where it really would.
    _ = tab.bounding_box(css("main"))
    use(tab, what)
    expect picked(tab) == if what == :key { "C" } else { "" }
    for note in Note.all.reversed() {
      tab.press(note.name)
      expect picked(tab) == note.letter
      wait(1s)
    }
  })
}
