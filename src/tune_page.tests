// A player's own tune, and covering it up.
import test_tabs { css }
import server/scenarios
import ../share/music { spell }
import ./account { joined }
import ./helpers/game_tab { forecast_on, melodies, open_game, wins }
import ./helpers/players { lay_in_turn, play_pair, releases, started, tune_dealt }
import ./main { play }

with scenarios, test_tabs

test "only its owner is told that a tune has sounded, and they can cover that up" {
  play(() => {
    (ann, bo) = (joined("ann"), joined("bo"))
    code = started([ann, bo])
    lay_in_turn([ann, bo], code, [1, 2, 3], spell(tune_dealt(ann, code).notes()))
    releases(bo, code)

    (anns, bos) = (open_game(ann, code), open_game(bo, code))
    expect anns.is_visible("Sounded once") and anns.is_visible("Your tune!")
    expect anns.count(css(".played .in-tune")) == 3
    expect bos.is_visible("Hasn't sounded")
    anns.click("Cover my tune")
    expect anns.count(css(".secret .tone")) == 0
    for tab in [anns, bos] {
      expect not tab.is_visible("Sounded once") and not tab.is_visible("Your tune!")
      expect tab.count(css(".in-tune")) == 0
    }
  })
}

test "a tune that's covered stays covered through a reload" {
  play(() => {
    (ann, bo) = (joined("ann"), joined("bo"))
    tab = open_game(ann, started([ann, bo]))
    tab.click("Cover my tune")
    tab.reload()
    expect tab.count(css(".secret .tone")) == 0 and tab.is_visible("Covered up")
  })
}

test "covering or uncovering a tune does the same in my other games" {
  play_pair((ann, bo, first) => {
    second = started([ann, bo], :sapling)
    lay_in_turn([ann, bo], second, [1, 2, 3], "C E G")
    releases(bo, second)
    tab = open_game(ann, first)
    tab.click("Cover my tune")
    tab.visit("/games/{second}")
    expect tab.is_visible("Covered up") and forecast_on(tab) == ""
    expect not tab.is_visible("Your tune!") and tab.count(css(".in-tune")) == 0

    tab.click("Cover my tune")
    expect forecast_on(tab) == wins
    expect tab.count(css(".played .in-tune")) == 3 and tab.count(css(".coming .in-tune")) == 6
    tab.back()
    expect tab.address() == "/games/{first}" and melodies(tab, ".secret") == ["CEG"]
  })
}

type Browsing = press_cover | reload | go_home_and_back | open_new_tab

test "only its button covers or uncovers a tune" {
  set_time_limit(3m)
  steps = [each(Browsing.all), each(Browsing.all), each(Browsing.all)]
  play(() => {
    (ann, bo) = (joined("ann"), joined("bo"))
    code = started([ann, bo])
    lay_in_turn([ann, bo], code, [1, 2, 3], spell(tune_dealt(ann, code).notes()))
    releases(bo, code)

    var tab = open_game(ann, code), is_covered = true
    tab.click("Cover my tune")
    for step in steps {
      match step {
        :press_cover => {
          tab.click("Cover my tune")
          is_covered = not is_covered
        }
        :reload => tab.reload()
        :go_home_and_back => {
          tab.click("Forest Xylophone")
          tab.back()
        }
        :open_new_tab => tab = ann.open_tab("/games/{code}")
      }

      expect tab.count(css(".secret .tone")) == if is_covered { 0 } else { 3 }
      expect (tab.count(css(".in-tune")) == 0) == is_covered
      expect tab.is_visible("Sounded once") != is_covered
    }
  })
}
