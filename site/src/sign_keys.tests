// Moving a sign, and taking it down, with the keyboard's cross.
import shading { Vec2, vec2 }
import test_tabs { BrowserTab, css, wait }
import ./testing/input { press_times }
import ./testing/looking { cross_pixel, east, label_pixels, not_in_court, pixel_of, places, west }
import ./testing/opening { await_frame, open_by_keyboard }

with test_tabs

fn is_cross_at(tab: BrowserTab, at: Vec2) -> Bool {
  ((x, y), (wanted_x, wanted_y)) = (cross_pixel(tab), pixel_of(tab, at))
  (x - wanted_x).abs() < 1.0 and (y - wanted_y).abs() < 1.0
}

// No frame comes between the presses of a run.
test "Shift with an arrow moves a sign and the cross together, and a refusal stops both" {
  set_time_limit(5m)
  tab = open_by_keyboard()
  press_times(tab, "shift+up", 3)
  expect places(tab) == [west, vec2(52, 48.5), east] and is_cross_at(tab, vec2(52, 45))
  press_times(tab, "shift+up", 8)
  expect places(tab) == [west, vec2(52, 40.5), east] and tab.count(css(".toast")) == 0

  tab.press("shift+up")
  expect places(tab) == [west, vec2(52, 40.5), east] and is_cross_at(tab, vec2(52, 37))
  expect tab.is_visible(not_in_court)

  // Off a sign, or with another tool, the cross goes alone.
  tab.press("1")
  press_times(tab, "shift+up", 4)
  tab.press("4")
  tab.press("shift+left")
  expect places(tab) == [west, vec2(52, 40.5), east] and is_cross_at(tab, vec2(51, 33))
}

test "the cross keeps its sign as that passes behind another, until it moves alone" {
  set_time_limit(5m)
  tab = open_by_keyboard()
  press_times(tab, "shift+right", 14)
  expect places(tab) == [west, east, east]
  for key in ["left", "shift+down"] { tab.press(key) }
  expect places(tab) == [west, east, vec2(66, 52.5)]
}

test "zoomed in, a sign keeps step with the cross, even where the lens moves in its place" {
  set_time_limit(5m)
  tab = open_by_keyboard()
  press_times(tab, "+", 3)
  wait(300ms)
  (nameplate, gap) =
    (tab.bounding_boxes(css(".label-wing"))[0], cross_pixel(tab).1 - label_pixels(tab)[1].1)
  press_times(tab, "shift+down", 13)
  await_frame()
  expect tab.bounding_boxes(css(".label-wing"))[0].y < nameplate.y - 10.0
  expect (cross_pixel(tab).1 - label_pixels(tab)[1].1 - gap).abs() < 1.0
}

test "the cross takes hold of a sign by its words, and takes it down by them" {
  set_time_limit(20m)
  tab = open_by_keyboard()
  press_times(tab, "up", 2)
  press_times(tab, "shift+right", 3)
  expect places(tab) == [west, vec2(55, 51.5), east]
  tab.press("enter")
  expect places(tab) == [west, east]
}
