// Picking a note by typing its letter.
import test_tabs { BrowserTab, css, role }
import server/scenarios { wait }
import ./advice_page { play_pair }
import ./playing { moves_in }
import ./table_page { open_game }

with scenarios, test_tabs

test "a letter picks its note after the rules or Mute, but not while the rules are open" {
  set_time_limit(2m)
  play_pair((ann, _, code) => {
    tab = open_game(ann, code)
    tab.click("How to play")
    tab.press("d")
    tab.click("Got it")
    expect tab.is_visible("Pick a note")
    tab.press("e")
    tab.click("Step 1")
    expect tab.is_visible("Lay E on step 1")

    tab.click("Mute")
    tab.press("g")
    expect tab.is_visible("Lay G on step 1")

    tab.click("How to play")
    tab.press("escape")
    tab.press("a")
    expect tab.is_visible("Lay A on step 1") and moves_in(ann, code).is_empty()
  })
}
