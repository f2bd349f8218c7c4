// Helpers for the tests that open the page in a tab with a GPU, and look at its picture.
import shading { Vec2 }
import test_tabs { BrowserTab, TestColor, css, open_blank_tab, wait }
import ./rules/habits { Habit }

pub const canvas = "canvas"

// Drawing in software is slow, so it's off except during `redraw`.
pub fn open_palace(has_touch_screen: Bool = false, size: (Int, Int) = (1040, 600)) -> BrowserTab {
  tab = open_blank_tab()
  tab.add_gpu()
  if has_touch_screen { tab.add_touch_screen() }
  tab.resize(size.0, size.1)
  tab.set_gpu_drawing(false)
  tab.visit("/")
  wait(50ms)
  tab
}

pub fn redraw(tab: BrowserTab) {
  tab.set_gpu_drawing(true)
  wait(20ms)
  tab.set_gpu_drawing(false)
}

// How many have arrived, are walking, are waiting and have been served.
pub fn headcount(tab: BrowserTab) -> List<Int> {
  figures = tab.texts(css(".sum b")).filter_map(text => text.replace(",", "").to_int())
  expect figures.size == 4 and figures[0] == figures[1..].sum()
  figures
}

// Where a place in the palace is on the canvas, before any zooming.
pub fn pixel_of(tab: BrowserTab, at: Vec2) -> (F64, F64) {
  box = tab.bounding_box(css(canvas))
  scale = min(box.width / 104.0, box.height / 60.0)
  (box.width / 2.0 + (F64(at.x) - 52.0) * scale, box.height / 2.0 + (F64(at.y) - 30.0) * scale)
}

pub fn color_at(tab: BrowserTab, at: Vec2) -> TestColor {
  (x, y) = pixel_of(tab, at)
  tab.color_at(css(canvas), x, y)
}

pub fn is_carpet(color: TestColor) -> Bool { color.b > color.g + 24 and color.g < 60 }

pub fn is_marble(color: TestColor) -> Bool {
  45 < color.g < 120 and color.r + 8 < color.b < color.g + 24 and color.g > color.r
}

// Ripples change the water's brightness, so this goes by its hue.
pub fn is_water(color: TestColor) -> Bool { color.b > color.r + 45 and color.g > color.r + 20 }

// Which habit's color this is, if it's any of them.
pub fn habit_of(color: TestColor) -> Habit? {
  (r, g, b) = (color.r, color.g, color.b)
  if r > 150 and g * 10 < r * 5 and b * 10 < r * 5 { return :trust }
  if g > 130 and b > 120 and r * 10 < g * 5 { return :compare }
  if r > 150 and g * 10 > r * 7 and b * 10 < r * 4 { return :follow }
  none
}

pub fn point_at(tab: BrowserTab, at: Vec2) {
  (x, y) = pixel_of(tab, at)
  tab.point_at(css(canvas), x, y)
}

pub fn drag(tab: BrowserTab, from: Vec2, to: Vec2) {
  point_at(tab, from)
  tab.pointer_down()
  point_at(tab, to)
  tab.pointer_up()
}

pub fn tap(tab: BrowserTab, at: Vec2) { drag(tab, at, at) }

// Presses at the first of these pixels of the canvas, and lets go at the last.
pub fn press_along(tab: BrowserTab, pixels: [(F64, F64)], is_by_touch: Bool = false) {
  for k, (x, y) in pixels {
    match (is_by_touch, k == 0) {
      (true, true) => tab.finger_down(css(canvas), x, y)
      (true, false) => tab.finger_move(css(canvas), x, y)
      (false, _) => tab.point_at(css(canvas), x, y)
    }

    if k == 0 and not is_by_touch { tab.pointer_down() }
  }

  if is_by_touch { tab.finger_up() } else { tab.pointer_up() }
}

pub fn slide(tab: BrowserTab, from: Vec2, to: Vec2) {
  press_along(tab, [pixel_of(tab, from), pixel_of(tab, to)], is_by_touch: true)
}
