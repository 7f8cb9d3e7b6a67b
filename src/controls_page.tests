// The keys and buttons stay put, and what's said by them stays in view.
import test_tabs { BoundingBox, css }
import server/scenarios { becomes_true, wait }
import ./advice_page { lay_in_turn, line, play_pair, wins }
import ./playing { lays, releases }
import ./viewport { open_sized, ScreenSize, Viewport }

with scenarios, test_tabs

// The five keys, and both buttons.
fn places(screen: Viewport) -> List<BoundingBox> {
  boxes = screen.tab.bounding_boxes(css(".controls button"))
  expect boxes.size == 7
  boxes
}

fn warns_of(screen: Viewport, runs: Str) -> Bool { screen.tab.has_text(css(".warning"), runs) }

test "the keys and buttons stay where they are as the draw warning comes, changes and goes" {
  set_time_limit(3m)
  size = each(ScreenSize.phone, :small_phone, :tall_phone, :laptop)
  play_pair((ann, bo, code) => {
    for person in [ann, bo, ann] { releases(person, code) }
    anns = open_sized(ann, code, size)
    before = places(anns)
    expect anns.tab.count(css(".warning")) == 0

    releases(bo, code)
    expect becomes_true(5s, () => warns_of(anns, "4 more runs"))
    expect places(anns) == before and anns.shows(css(".warning"))

    anns.click_in_place("Release the ball")
    wait(1s)
    expect anns.tab.is_visible("The ball is rolling…") and places(anns) == before
    expect becomes_true(5s, () => warns_of(anns, "3 more runs"))
    expect places(anns) == before and anns.shows(css(".warning"))

    lays(bo, code, 1, :c)
    expect becomes_true(2s, () => anns.tab.count(css(".warning")) == 0)
    expect places(anns) == before
  })
}

test "the line and the warning are both in view with the buttons" {
  set_time_limit(3m)
  play_pair(track: :oak, (ann, bo, code) => {
    lay_in_turn([ann, bo], code, [10, 11, 12, 21], "C E G A")
    for person in [ann, bo, ann, bo] { releases(person, code) }
    anns = open_sized(ann, code, :phone)
    expect line(anns.tab) == wins and warns_of(anns, "4 more runs")
    expect anns.shows(css(".controls button, .advice, .warning"))
    expect not anns.tab.bounding_box(css(".advice"))
      .overlaps(anns.tab.bounding_box(css(".warning")))
  })
}
