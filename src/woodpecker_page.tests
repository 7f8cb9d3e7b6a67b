// The woodpecker, as its players see it.
import test_tabs
import server/scenarios
import ./account { joined }
import ./main { play }
import ./playing { started }
import ./table_page { open_game }

with scenarios, test_tabs

const announcement = "Woodpecker: 3 pecks each"

test "the host chooses the woodpecker, and anyone who has the code sees that" {
  play(() => {
    (tab, is_wanted) = (joined("ann").open_tab("/"), each(true, false))
    expect not tab.is_checked("Woodpecker")
    if is_wanted { tab.click("Woodpecker") }
    tab.click("Set up the track")
    expect tab.is_visible(announcement) == is_wanted
    invited = joined("bo").open_tab(tab.address())
    expect invited.is_visible("Take a seat") and invited.is_visible(announcement) == is_wanted
  })
}

test "a rematch has the woodpecker just if its game did" {
  play(() => {
    (ann, bo, has_woodpecker) = (joined("ann"), joined("bo"), each(true, false))
    code = started([ann, bo], has_woodpecker: has_woodpecker)
    ann.send(Server.playing.resign(code))
    bos = open_game(bo, code)
    bos.click("Play again")
    anns = ann.open_tab(bos.address())
    expect anns.is_visible("Take a seat") and anns.is_visible(announcement) == has_woodpecker
  })
}
