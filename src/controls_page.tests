// The keys and buttons stay put, and what's said by them stays in view.
import test_tabs { BoundingBox, css }
import server/scenarios { becomes_true, wait }
import ./account { joined }
import ./helpers/game_tab { forecast_on, open_game, wins }
import ./helpers/players {
  fill_in_turn, first_steps, lay_in_turn, lays, pecks, play_pair, release_in_turn, releases,
  started,
}
import ./helpers/viewport { open_sized, ScreenSize, Viewport }
import ./main { play }

with scenarios, test_tabs

test "players are warned that a draw is near" {
  play(() => {
    people = [joined("ann"), joined("bo")]
    code = started(people)
    release_in_turn(people, code, runs: 5)
    tab = open_game(people[0], code)
    expect tab.is_visible("A draw in 3 more runs with no new note.")
    fill_in_turn(people.reversed(), code, first_steps(21), :c)
    tab.reload()
    expect tab.is_visible("The track is full. A draw in 8 more runs.")
  })
}

// The five keys, and both buttons.
fn places(screen: Viewport) -> List<BoundingBox> {
  boxes = screen.tab.bounding_boxes(css(".controls button"))
  expect boxes.size == 7
  boxes
}

fn warns_of(screen: Viewport, runs: Str) -> Bool { screen.tab.has_text(css(".warning"), runs) }

test "the keys and buttons stay where they are as the draw warning comes, changes and goes" {
  set_time_limit(3m)
  size = each(ScreenSize.phone, :small_phone, :tall_phone, :laptop)
  play_pair((ann, bo, code) => {
    release_in_turn([ann, bo], code, runs: 3)
    anns = open_sized(ann, code, size)
    before = places(anns)
    expect anns.tab.count(css(".warning")) == 0

    releases(bo, code)
    expect becomes_true(5s, () => warns_of(anns, "4 more runs"))
    expect places(anns) == before and anns.shows(css(".warning"))

    anns.click_in_place("Release the ball")
    wait(1s)
    expect anns.tab.is_visible("The ball is rolling…") and places(anns) == before
    expect becomes_true(5s, () => warns_of(anns, "3 more runs"))
    expect places(anns) == before and anns.shows(css(".warning"))

    lays(bo, code, 1, :c)
    expect becomes_true(2s, () => anns.tab.count(css(".warning")) == 0)
    expect places(anns) == before
  })
}

test "on an upright phone, the forecast takes one row under the buttons, until a peck spoils the run" {
  set_time_limit(3m)
  size = each(ScreenSize.phone, :small_phone, :tall_phone)
  play_pair(has_woodpecker: true, (ann, bo, code) => {
    lay_in_turn([ann, bo], code, [1, 2, 3], "C E G")
    anns = open_sized(ann, code, size)
    (tab, before) = (anns.tab, places(anns))
    expect forecast_on(tab) == ""

    releases(bo, code)
    expect becomes_true(6s, () => forecast_on(tab) == wins)
    (shown, release) = (tab.bounding_box(css(".forecast")), tab.bounding_box("Release the ball"))
    expect anns.shows(css(".forecast")) and release.y + release.height <= shown.y
    expect shown.height < release.height / 2.0 and not tab.overflows_horizontally(css(".controls"))

    // A tall phone still has room for the whole track.
    if size == :tall_phone {
      expect not tab.bounding_box(css(".forest")).overlaps(tab.bounding_box(css(".controls")))
    }

    lays(ann, code, 15, :d)
    pecks(bo, code, 2, :a)
    expect becomes_true(3s, () => tab.is_visible("bo pecked step 2 from E to A."))
    expect forecast_on(tab) == "" and places(anns) == before
  })
}

test "the forecast and the warning are both in view with the buttons" {
  set_time_limit(3m)
  play_pair(track: :oak, (ann, bo, code) => {
    lay_in_turn([ann, bo], code, [10, 11, 12, 21], "C E G A")
    release_in_turn([ann, bo], code, runs: 4)
    anns = open_sized(ann, code, :phone)
    expect forecast_on(anns.tab) == wins and warns_of(anns, "4 more runs")
    expect anns.shows(css(".controls button, .forecast, .warning"))
    expect not anns.tab.bounding_box(css(".forecast"))
      .overlaps(anns.tab.bounding_box(css(".warning")))
  })
}

type Scroll = at_top | partway | keys_under_the_bar

fn scroll_to(screen: Viewport, place: Scroll) {
  match place {
    :at_top => {}
    :partway => screen.scroll_down(140.0)

    // On a phone the controls stick to the bottom at first, so this takes more than one go.
    :keys_under_the_bar => for _ in 0..3 {
      screen.scroll_down(places(screen)[0].y - screen.tab.bounding_box(css("header")).height - 1.0)
    }
  }
}

test "neither warning nor the forecast moves the controls, on any screen, however it's scrolled" {
  set_time_limit(3m)
  (size, place) = (each(ScreenSize.all), each(Scroll.all))
  play_pair(track: :oak, (ann, bo, code) => {
    lay_in_turn([ann, bo], code, [10, 11, 12, 21], "C E G A")
    release_in_turn([ann, bo], code, runs: 3)
    anns = open_sized(ann, code, size)
    scroll_to(anns, place)
    before = places(anns)
    expect_steady(anns, before, warning: none, forecast: "")

    releases(bo, code)
    expect_steady(anns, before, warning: "4 more runs", forecast: wins)
    lays(ann, code, 1, :d)
    expect_steady(anns, before, warning: none, forecast: "")
    lays(bo, code, 2, :d)
    expect_steady(anns, before, warning: none, forecast: wins)
    fill_in_turn([ann, bo], code, [3, 4, 5, 6, 7, 8, 9, 13, 14, 15, 16, 17, 18, 19, 20], :d)
    expect_steady(anns, before, warning: "The track is full", forecast: "")
  })
}

// Waits until the page has this warning and this forecast, with the controls in their places
// throughout.
fn expect_steady(screen: Viewport, before: [BoundingBox], warning: Str?, forecast: Str) {
  expect becomes_true(8s, () => {
    expect places(screen) == before
    forecast_on(screen.tab) == forecast
      and if warning is some(words) {
        warns_of(screen, words)
      } else {
        screen.tab.count(css(".warning")) == 0
      }
  })

  if warning is not none {
    expect not screen.tab.overflows_horizontally(css(".warning"))
    if screen.size.width < screen.size.height {
      expect screen.shows(css(".controls button, .warning"))
    }
  }
}

fn play_to_a_win(size: ScreenSize, scene: fn(Viewport)) {
  play_pair((ann, bo, code) => {
    lay_in_turn([ann, bo], code, [1, 2, 3, 4, 5, 6], "C E G C E G")
    anns = open_sized(ann, code, size)
    expect forecast_on(anns.tab) == wins
    scene(anns)
  })
}

test "sideways, the forecast is in view as soon as both buttons are" {
  set_time_limit(3m)
  play_to_a_win(:sideways, anns => {
    release = anns.tab.bounding_box("Release the ball")
    anns.scroll_down((release.y + release.height).ceil() - 390.0)
    expect anns.shows(css(".moves button")) and anns.shows(css(".forecast"))
  })
}

test "wherever any screen is scrolled, the forecast is in view if both buttons are" {
  set_time_limit(3m)
  play_to_a_win(each(ScreenSize.all), anns => {
    var has_seen_buttons = false
    loop {
      if anns.shows(css(".moves button")) {
        has_seen_buttons = true
        expect anns.shows(css(".forecast"))
      }

      // Each step is less than the forecast's height, so none can jump over a place that hides it.
      before = anns.scrolled()
      anns.scroll_down(10.0)
      if anns.scrolled() == before { break }
    }

    expect has_seen_buttons
    (forecast, release) =
      (anns.tab.bounding_box(css(".forecast")), anns.tab.bounding_box("Release the ball"))
    gap = max(forecast.y - (release.y + release.height), release.y - (forecast.y + forecast.height))
    expect 0.0 <= gap <= 8.0
  })
}

test "a peck's button keeps the change of note on one row, and stays where it was" {
  set_time_limit(3m)
  play_pair(has_woodpecker: true, (ann, bo, code) => {
    lay_in_turn([ann, bo], code, [1, 2, 3], "C E G")
    releases(bo, code)
    tab = open_sized(ann, code, :tall_phone).tab
    buttons = tab.bounding_boxes(css(".moves button"))
    tab.tap("Note A")
    tab.tap("Step 2")
    expect forecast_on(tab) == wins and tab.bounding_boxes(css(".moves button")) == buttons

    button = tab.bounding_box("Peck step 2 from E to A")
    change = tab.bounding_box(css(".change", text: "from E to A"))
    expect change.height < button.height / 2.0
    expect button.x <= change.x and change.x + change.width <= button.x + button.width
  })
}
