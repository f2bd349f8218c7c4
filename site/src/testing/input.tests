// Presses of the mouse, a finger and the keys.
import shading { Vec2 }
import test_tabs { BrowserTab, css }
import ./looking { canvas, pixel_of }

pub fn point_at(tab: BrowserTab, at: Vec2) {
  (x, y) = pixel_of(tab, at)
  tab.point_at(css(canvas), x, y)
}

// Presses at the first of these pixels of the canvas, and lets go at the last.
pub fn press_along(tab: BrowserTab, pixels: [(F64, F64)], is_by_touch: Bool = false) {
  for k, (x, y) in pixels {
    match (is_by_touch, k == 0) {
      (true, true) => tab.finger_down(css(canvas), x, y)
      (true, false) => tab.finger_move(css(canvas), x, y)
      (false, _) => tab.point_at(css(canvas), x, y)
    }

    if k == 0 and not is_by_touch { tab.pointer_down() }
  }

  if is_by_touch { tab.finger_up() } else { tab.pointer_up() }
}

pub fn drag(tab: BrowserTab, from: Vec2, to: Vec2) {
  point_at(tab, from)
  tab.pointer_down()
  point_at(tab, to)
  tab.pointer_up()
}

pub fn tap(tab: BrowserTab, at: Vec2) { drag(tab, at, at) }

pub fn slide(tab: BrowserTab, from: Vec2, to: Vec2) {
  press_along(tab, [pixel_of(tab, from), pixel_of(tab, to)], is_by_touch: true)
}

pub fn press_times(tab: BrowserTab, key: Str, times: Int) {
  for _ in 0..times { tab.press(key) }
}
