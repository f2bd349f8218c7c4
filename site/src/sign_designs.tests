// A design is the same however its signs got to their places.
import random
import shading { vec2 }
import test_tabs { BrowserTab, css, wait }
import ./testing/buttons { asks_to_bring_back, run_trial, titles }
import ./testing/input { drag_sign, press_along, press_times, tap }
import ./testing/looking { canvas, cross_pixel, east, label_pixels, middle, places, west }
import ./testing/opening { await_frame, open_by_keyboard, open_with_sign_tool }

with test_tabs

test "a sign that's dragged away and back gives the same trial as before" {
  set_time_limit(15m)
  tab = open_with_sign_tool(size: (1280, 720))
  first = run_trial(tab)
  expect (first[0], first[1], first[4]) == ("5,006", "211", "34.6 s")
  tab.click("Close")

  press_along(tab, [(636.0, 528.0), (768.0, 440.0)])
  press_along(tab, [(768.0, 440.0), (636.0, 528.0)])
  expect run_trial(tab) == first and titles(tab) == ["Trial 1 Best", "Trial 2"]
  tab.click("Remove trial 2")
  expect not asks_to_bring_back(tab, 1)
}

test "by keyboard, a sign that's put up at a place gives the same trial as one that's moved there" {
  set_time_limit(15m)
  var figures = List<List<Text>>()
  for keys in [["enter", "right", "enter"], ["enter", "enter", "shift+right"]] {
    tab = open_by_keyboard(size: (1280, 720))
    press_times(tab, "down", 4)
    for key in keys {
      tab.press(key)
      await_frame()
    }

    expect places(tab) == [west, east, vec2(53, 52)]
    figures.push(run_trial(tab))
    tab.close()
  }

  expect figures[0] == figures[1]
}

// How far the cross is from the words of the second sign, in pixels.
fn gap_to_words(tab: BrowserTab) -> (F64, F64) {
  await_frame()
  ((x, y), (words_x, words_y)) = (cross_pixel(tab), label_pixels(tab)[1])
  (x - words_x, y - words_y)
}

// "Bring back" only goes on without asking if every sign stands exactly where the row has it.
test "any move that's made backward again leaves the design as it was, at any zoom" {
  set_time_limit(15m)
  var rng = random.new(1)
  tab = open_with_sign_tool()
  tab.type("Arrivals", "1")

  // Floats get coarser at 32 and at 64, so a sum that passes those is the likeliest to be rounded.
  for at in [vec2(63.5, 31.5), middle, east] { tap(tab, at) }
  _ = run_trial(tab)
  tab.click("Close")
  for (there, back) in [
    ("down", "up"), ("right", "left"), ("up", "down"), ("left", "right"), ("down", "up"),
  ] {
    (x, above) = label_pixels(tab)[1]
    y = above + 10.0
    for is_by_touch in [false, true] {
      (far_x, far_y) = (x + 5.0 + rng.float() * 90.0, y + rng.float() * 90.0)
      press_along(tab, [(x, y), (far_x, far_y)], is_by_touch: is_by_touch)
      await_frame()
      expect label_pixels(tab).size == 2 and (label_pixels(tab)[1].0 - far_x).abs() < 5.0
      press_along(tab, [(far_x, far_y), (x, y)], is_by_touch: is_by_touch)
    }

    tab.point_at(css(canvas), x, y)
    tab.press_in(css(canvas), "right")
    (gap_x, gap_y) = gap_to_words(tab)
    for key in [there, back] {
      press_times(tab, "shift+{key}", 8)
      (new_x, new_y) = gap_to_words(tab)
      expect (new_x - gap_x).abs() < 0.1 and (new_y - gap_y).abs() < 0.1
    }

    expect not asks_to_bring_back(tab, 1)
    tab.point_at(css(canvas), x, y)
    tab.press_in(css(canvas), "+")
    tab.scroll_by(css(canvas), 0.0, -rng.float() * 30.0)
    wait(1s)
  }
}

test "zoomed in, eight steps up and eight down keep the cross on a sign, and give the usual trial" {
  set_time_limit(15m)
  tab = open_by_keyboard(size: (1280, 720))
  press_times(tab, "+", 3)
  gap = gap_to_words(tab)
  for key in ["shift+up", "shift+down"] {
    for _ in 0..8 {
      tab.press(key)
      expect (gap_to_words(tab).1 - gap.1).abs() < 0.1
    }
  }

  figures = run_trial(tab)
  expect (figures[0], figures[1], figures[4]) == ("5,006", "211", "34.6 s")
}

test "a trial's map has a sign where it was moved to, and each row brings back its own" {
  set_time_limit(15m)
  tab = open_with_sign_tool()
  first = run_trial(tab)
  tab.click("Close")
  drag_sign(tab, middle, vec2(52, 43.5))
  expect run_trial(tab)[0] == first[0]

  for (row, y) in [(1, F32(51.5)), (2, F32(43.5))] {
    expect tab.attribute(css(".trials tbody tr:nth-of-type({row}) .sketch-signs"), "d")
      == "M38.0 51.5h0M52.0 {F64(y).to_fixed(1)}h0M66.0 51.5h0"
    tab.click("Bring back trial {row}")
    expect places(tab) == [west, vec2(52, y), east] and not tab.is_visible(css("dialog"))
    tab.click("Trials")
  }
}
