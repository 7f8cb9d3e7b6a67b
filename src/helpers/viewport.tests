// What can be seen of a page without scrolling. This needs layout, so it runs in Chromium.
import test_tabs { BrowserTab, css }
import server/scenarios { TestClient }
import ./game_tab { open_game }

pub table ScreenSize | width: Int | height: Int {
  phone              | 390        | 664
  small_phone        | 320        | 568
  narrow_phone       | 360        | 700
  tall_phone         | 390        | 844
  sideways           | 844        | 390
  small_sideways     | 568        | 320
  laptop             | 1280       | 800
}

pub data Viewport { tab: BrowserTab, size: ScreenSize }

pub fn sized(tab: BrowserTab, size: ScreenSize) -> Viewport {
  tab.resize(size.width, size.height)
  Viewport { tab, size }
}

pub fn open_sized(person: TestClient, code: Str, size: ScreenSize) -> Viewport {
  sized(open_game(person, code), size)
}

// The wheel is turned over the top bar, where nothing but the page can scroll.
pub fn Viewport.scroll_down(self, pixels: F64) { @tab.scroll_by(css("header"), 0.0, pixels) }

pub fn Viewport.scrolled(self) -> F64 { -@tab.bounding_box(css("html")).y }

// Whether there's a match, and every match is wholly on the screen and clear of the top bar.
pub fn Viewport.shows(self, target: Str) -> Bool {
  (bar, boxes) = (@tab.bounding_box(css("header")), @tab.bounding_boxes(target))
  not boxes.is_empty() and boxes.all(box => {
    0.0 <= box.x
      and box.x + box.width <= F64(@size.width)
      and bar.y + bar.height <= box.y
      and box.y + box.height <= F64(@size.height)
  })
}

// Clicks the target where it is. `click` would first scroll the page, to leave a margin round it.
pub fn Viewport.click_in_place(self, target: Str) {
  expect @shows(target)
  box = @tab.bounding_box(target)
  @tab.point_at(css("html"), box.x + box.width / 2.0, @scrolled() + box.y + box.height / 2.0)
  @tab.pointer_down()
  @tab.pointer_up()
}

pub fn Viewport.shows_headline(self, text: Str) -> Bool { @shows(css("h1", text: text)) }
