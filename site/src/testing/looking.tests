// Reading what the page shows. These have figures of their own, and ask the program for none.
import shading { Vec2, vec2 }
import test_tabs { BrowserTab, TestColor, css }
import ../rules/habits { Habit }
import ./opening { await_frame }

pub const canvas = "canvas"

// How many have arrived, are walking, are waiting and have been served.
pub fn headcount(tab: BrowserTab) -> List<Int> {
  figures = tab.texts(css(".sum b")).filter_map(text => text.replace(",", "").to_int())
  expect figures.size == 4 and figures[0] == figures[1..].sum()
  figures
}

// Where a place in the palace is on the canvas, before any zooming.
pub fn pixel_of(tab: BrowserTab, at: Vec2) -> (F64, F64) {
  box = tab.bounding_box(css(canvas))
  scale = min(box.width / 104.0, box.height / 60.0)
  (box.width / 2.0 + (F64(at.x) - 52.0) * scale, box.height / 2.0 + (F64(at.y) - 30.0) * scale)
}

pub fn color_at(tab: BrowserTab, at: Vec2) -> TestColor {
  (x, y) = pixel_of(tab, at)
  tab.color_at(css(canvas), x, y)
}

pub fn is_carpet(color: TestColor) -> Bool { color.b > color.g + 24 and color.g < 60 }

pub fn is_marble(color: TestColor) -> Bool {
  45 < color.g < 120 and color.r + 8 < color.b < color.g + 24 and color.g > color.r
}

// Ripples change the water's brightness, so this goes by its hue.
pub fn is_water(color: TestColor) -> Bool { color.b > color.r + 45 and color.g > color.r + 20 }

// Which habit's color this is, if it's any of them.
pub fn habit_of(color: TestColor) -> Habit? {
  (r, g, b) = (color.r, color.g, color.b)
  if r > 150 and g * 10 < r * 5 and b * 10 < r * 5 { return :trust }
  if g > 130 and b > 120 and r * 10 < g * 5 { return :compare }
  if r > 150 and g * 10 > r * 7 and b * 10 < r * 4 { return :follow }
  none
}

// ## Signs

// Where the three first signs stand.
pub const west = vec2(38, 51.5)
pub const middle = vec2(52, 51.5)
pub const east = vec2(66, 51.5)

pub const not_in_court = "A sign has to stand on the floor of the court."

// The north-west corner of a sign's board.
pub fn corner_of(foot: Vec2) -> Vec2 { foot - vec2(4, 4.2) }

// The middle of the lower edge of each sign's words, in the canvas's pixels.
pub fn label_pixels(tab: BrowserTab) -> List<(F64, F64)> {
  picture = tab.bounding_box(css(canvas))
  tab.bounding_boxes(css(".label-sign"))
    .map(box => (box.x + box.width / 2.0 - picture.x, box.y + box.height - picture.y))
}

// After the next frame, where the signs' words say that they stand. The view mustn't be zoomed.
pub fn measured_places(tab: BrowserTab) -> List<Vec2> {
  await_frame()
  ((left, top), (right, _)) = (pixel_of(tab, vec2(0, 0)), pixel_of(tab, vec2(1, 0)))
  label_pixels(tab).map(((x, y)) => {
    vec2(F32(x - left), F32(y - top)) / F32(right - left) + vec2(0, 4.65)
  })
}

// The same, to a tenth of a tile.
pub fn places(tab: BrowserTab) -> List<Vec2> {
  measured_places(tab).map(at => (at * 10).map(F32.round) / 10)
}

// The three first signs are in their places, and there's no message.
pub fn expect_no_change(tab: BrowserTab) {
  expect places(tab) == [west, middle, east] and tab.count(css(".toast")) == 0
}

// Where the middle of the cross is, in the canvas's pixels.
pub fn cross_pixel(tab: BrowserTab) -> (F64, F64) {
  (picture, box) = (tab.bounding_box(css(canvas)), tab.bounding_box(css(".cross")))
  (box.x + box.width / 2.0 - picture.x, box.y + box.height / 2.0 - picture.y)
}
