// Which sign a press is on, and whether it's a tap or a drag.
import shading { vec2 }
import test_tabs { css }
import ./looking { pixel_of, press_along, slide }
import ./moving { east, middle, open_on_phone, open_with_sign_tool, places, west }

with test_tabs

test "on a phone, a slide of two tiles moves the sign that it began on, with its news" {
  set_time_limit(5m)
  tab = open_on_phone()
  words = tab.texts(css(".label-sign"))
  slide(tab, vec2(52, 48.4), vec2(52, 46.4))
  expect places(tab) == [west, vec2(52, 49.5), east]
  slide(tab, vec2(52, 46.4), vec2(52, 48.4))

  // This one ends on the neighbor's board.
  slide(tab, vec2(66, 48.4), vec2(62, 48.4))
  slide(tab, vec2(56, 48.4), vec2(58, 48.4))
  expect places(tab) == [west, vec2(54, 51.5), vec2(62, 51.5)]

  slide(tab, vec2(38, 48.4), vec2(40.5, 48.4))
  expect places(tab)[0] == vec2(40.5, 51.5) and tab.texts(css(".label-sign")) == words
}

test "a press that stirs by under 4 pixels is a tap on the sign that it began on" {
  set_time_limit(5m)
  tab = open_with_sign_tool()
  (x, y) = pixel_of(tab, vec2(66, 47))
  press_along(tab, [(x, y), (x, y - 3.0)])
  expect places(tab) == [west, middle]

  (west_x, west_y) = pixel_of(tab, vec2(38, 48.4))
  press_along(tab, [(west_x, west_y), (west_x + 2.0, west_y)], is_by_touch: true)
  expect places(tab) == [middle]
}

test "a tap that begins beside a sign and ends on it doesn't take it down" {
  set_time_limit(5m)
  tab = open_with_sign_tool()
  (x, y) = pixel_of(tab, vec2(56.54, 48.4))
  press_along(tab, [(x + 1.0, y), (x - 2.0, y)])
  expect places(tab).starts_with([west, middle, east])
}
