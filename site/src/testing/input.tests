// Presses of the mouse, a finger and the keys.
import shading { Vec2 }
import test_tabs { BrowserTab, css }
import ./looking { canvas, corner_of, pixel_of }

pub fn point_at(tab: BrowserTab, at: Vec2) {
  (x, y) = pixel_of(tab, at)
  tab.point_at(css(canvas), x, y)
}

// Presses at the first of these pixels of `target`, moves through the rest, and stays down.
pub fn hold_along(
  tab: BrowserTab,
  pixels: [(F64, F64)],
  is_by_touch: Bool = false,
  target: Str = css(canvas),
) {
  for k, (x, y) in pixels {
    match (is_by_touch, k == 0) {
      (true, true) => tab.finger_down(target, x, y)
      (true, false) => tab.finger_move(target, x, y)
      (false, _) => tab.point_at(target, x, y)
    }

    if k == 0 and not is_by_touch { tab.pointer_down() }
  }
}

// The same, and then lets go.
pub fn press_along(
  tab: BrowserTab,
  pixels: [(F64, F64)],
  is_by_touch: Bool = false,
  target: Str = css(canvas),
) {
  hold_along(tab, pixels, is_by_touch: is_by_touch, target: target)
  if is_by_touch { tab.finger_up() } else { tab.pointer_up() }
}

// The rest go by places in the palace, so the view mustn't be zoomed.
pub fn hold(tab: BrowserTab, route: [Vec2], is_by_touch: Bool = false) {
  hold_along(tab, route.map(at => pixel_of(tab, at)), is_by_touch: is_by_touch)
}

pub fn drag(tab: BrowserTab, from: Vec2, to: Vec2, is_by_touch: Bool = false) {
  press_along(tab, [pixel_of(tab, from), pixel_of(tab, to)], is_by_touch: is_by_touch)
}

pub fn tap(tab: BrowserTab, at: Vec2) { drag(tab, at, at) }

pub fn slide(tab: BrowserTab, from: Vec2, to: Vec2) { drag(tab, from, to, is_by_touch: true) }

pub fn drag_sign(tab: BrowserTab, from: Vec2, to: Vec2) {
  drag(tab, corner_of(from), corner_of(to))
}

pub fn press_times(tab: BrowserTab, key: Str, times: Int) {
  for _ in 0..times { tab.press(key) }
}
