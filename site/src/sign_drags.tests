// Dragging a sign with a mouse or a finger, and canceling that.
import shading { Vec2, vec2 }
import test_tabs { BrowserTab, TestColor, css, wait }
import ./picture/signposts
import ./testing/buttons { asks_to_start_over, await_table }
import ./testing/input { drag, drag_sign, hold, point_at, press_along, press_times, tap }
import ./testing/looking {
  canvas, color_at, corner_of, east, expect_no_change, habit_of, headcount, is_marble, label_pixels,
  middle, not_in_court, pixel_of, places, west,
}
import ./testing/opening { draw_a_frame, open_palace, open_paused, open_with_sign_tool }

with test_tabs

// Whether this color runs all down both sides of the board of a sign that stood here.
fn has_outline(tab: BrowserTab, foot: Vec2, is_color: fn(TestColor) -> Bool) -> Bool {
  [vec2(-4.54, -4), vec2(-4.54, -2.2), vec2(4.54, -4), vec2(4.54, -2.2)].all(
    offset => is_color(color_at(tab, foot + offset))
  )
}

fn is_white(color: TestColor) -> Bool { min(color.r, min(color.g, color.b)) > 230 }

fn is_red(color: TestColor) -> Bool { color.r > 230 and color.g < 90 }

// For each line, whether its bar reaches half way up the board of a sign that stood here.
fn tall_bars(tab: BrowserTab, foot: Vec2) -> List<Bool> {
  List.filled_by(35, counter => {
    color_at(tab, signposts.bar_foot(foot, counter) - vec2(0, 1.1)).r > 130
  })
}

test "a sign stays put behind an outline until it's let go, and then is the same sign" {
  set_time_limit(5m)
  tab = open_with_sign_tool()
  expect tab.has_text(css(".hint"), "drag one to move it")
  tab.click("Read the carpets")  // Doves would fly across the boards.
  draw_a_frame(tab)
  words = tab.texts(css(".label-sign, .story"))
  (counts, bars) = (headcount(tab), tall_bars(tab, middle))
  view_before = tab.bounding_boxes(css(".label-wing"))
  expect bars.has(true) and bars.has(false)

  north = middle - vec2(0, 8)
  hold(tab, [corner_of(middle), corner_of(vec2(52, 35))])
  draw_a_frame(tab)
  expect has_outline(tab, vec2(52, 35), is_red)
  point_at(tab, corner_of(north))
  draw_a_frame(tab)
  expect places(tab) == [west, middle, east] and tall_bars(tab, middle) == bars
  expect has_outline(tab, north, is_white)

  tab.pointer_up()
  expect places(tab) == [west, north, east]
  draw_a_frame(tab)
  expect tall_bars(tab, north) == bars and not has_outline(tab, north, is_white)
  expect tab.texts(css(".label-sign, .story")) == words and headcount(tab) == counts
  expect tab.bounding_boxes(css(".label-wing")) == view_before and tab.count(css(".toast")) == 0
}

test "the only sign can be moved, and never loses its news" {
  set_time_limit(10m)
  tab = open_palace()
  tab.set_frame_rate(10)
  tab.click("Sign")
  for at in [west, east] { tap(tab, at) }
  drag_sign(tab, middle, vec2(46, 35))
  expect places(tab) == [vec2(46, 35)]

  arrived = headcount(tab)[0]
  tab.click("Fast forward")
  var served = List<Int>()
  for _ in 0..100 {
    expect not tab.is_visible("No news yet")
    served.push(headcount(tab)[3])
    wait(200ms)
  }

  // That was 80 seconds, and more have been served than had come before the move.
  expect served[99] > served[75] + 200 and served[99] > arrived
}

test "a sign that would stand in the fountain, a wing or the garden stays where it was" {
  set_time_limit(5m)
  tab = open_with_sign_tool()
  for count, at in [vec2(52, 35), vec2(52, 12), vec2(12, 12)] {
    drag_sign(tab, middle, at)
    expect places(tab) == [west, middle, east]
    expect tab.count(css(".toast"), showing: not_in_court) == count + 1
  }

  expect not asks_to_start_over(tab) and headcount(tab)[0] == 0
}

// Holds the middle sign 8 tiles north of where it stands.
fn begin_drag(tab: BrowserTab, is_by_touch: Bool) {
  hold(tab, [corner_of(middle), corner_of(vec2(52, 43.5))], is_by_touch: is_by_touch)
}

test "Escape cancels a drag, even one that hasn't stirred or that a finger is making" {
  set_time_limit(5m)
  tab = open_with_sign_tool()
  begin_drag(tab, true)
  tab.press("escape")
  tab.finger_up()
  expect_no_change(tab)

  begin_drag(tab, false)
  tab.press("escape")
  draw_a_frame(tab)
  expect not has_outline(tab, vec2(52, 43.5), is_white)
  point_at(tab, vec2(8, 8))
  tab.pointer_up()
  expect_no_change(tab)

  hold(tab, [middle])
  tab.press("escape")
  tab.pointer_up()
  expect_no_change(tab)

  begin_drag(tab, false)
  tab.pointer_up()
  expect places(tab) == [west, vec2(52, 43.5), east]
}

test "a second finger cancels a drag wherever it lands, and so does an interruption" {
  set_time_limit(5m)
  tab = open_with_sign_tool()
  (x, y) = pixel_of(tab, corner_of(east))
  for first_up in [1, 2] {
    begin_drag(tab, true)
    tab.finger_down(css(canvas), x, y, finger: 2)
    tab.finger_up(finger: first_up)
    tab.finger_up(finger: 3 - first_up)
    expect_no_change(tab)
  }

  begin_drag(tab, true)
  tab.finger_down(css(".hint"), 5.0, 5.0, finger: 2)
  tab.finger_up(finger: 2)
  tab.finger_up()
  expect_no_change(tab)

  begin_drag(tab, true)
  tab.cancel_touch()
  expect_no_change(tab)
}

test "a drag that another tool cancels doesn't go on to use that tool" {
  set_time_limit(5m)
  tab = open_with_sign_tool()
  for tool in ["2", "6"] {
    tab.press("4")
    begin_drag(tab, false)
    tab.press(tool)
    for at in [vec2(78, 53), vec2(52, 57)] { point_at(tab, at) }
    wait(300ms)
    tab.pointer_up()
  }

  expect_no_change(tab)
  draw_a_frame(tab)
  expect is_marble(color_at(tab, vec2(76, 52.6)))
    and habit_of(color_at(tab, vec2(48.5, 58.4))) == :trust
}

test "a drag is canceled when the table opens over it, or its sign is taken down" {
  set_time_limit(5m)
  tab = open_paused(arrivals: 1)
  tab.click("Sign")
  tab.click("Run a trial")
  begin_drag(tab, false)
  await_table(tab)
  tab.pointer_up()
  tab.press("escape")
  expect_no_change(tab)

  // The hand is free again, so a brush has its ring.
  tab.press("6")
  point_at(tab, vec2(78, 52))
  draw_a_frame(tab)
  expect habit_of(color_at(tab, vec2(81.5, 52))) == :compare

  tab.press("4")
  hold(tab, [middle])
  tab.press("enter")
  expect places(tab) == [west, east]
  point_at(tab, vec2(52, 35))
  tab.pointer_up()
  expect places(tab) == [west, east] and tab.count(css(".toast")) == 0
}

test "one of eight signs can be moved while it's blank, and a tap still takes it down" {
  set_time_limit(5m)
  tab = open_with_sign_tool()
  added = List.filled_by(5, k => vec2(28 + F32(k) * 12, 26))
  for at in added { tap(tab, at) }
  expect places(tab).size == 8

  drag_sign(tab, added[4], vec2(76, 42))
  expect places(tab) == [west, middle, east] + added[..4] + [vec2(76, 42)]
  expect tab.texts(css(".label-sign b"))[7] == "No news yet" and tab.count(css(".toast")) == 0
  tap(tab, vec2(76, 42))
  expect places(tab) == [west, middle, east] + added[..4]
}

// No frame comes between these drags.
test "a drag takes the sign in front, wherever it was just put, and may end where it began" {
  set_time_limit(5m)
  tab = open_with_sign_tool()
  drag_sign(tab, east, vec2(53, 50.5))
  drag(tab, vec2(52, 48), vec2(30, 28))
  hold(tab, [west, vec2(30, 40), west])
  tab.pointer_up()
  expect places(tab) == [west, vec2(30, 31.5), vec2(53, 50.5)]
}

test "a finger moves a sign too, and then starting over asks first" {
  set_time_limit(5m)
  tab = open_with_sign_tool()
  hold(tab, [east, vec2(76, 42)], is_by_touch: true)
  draw_a_frame(tab)
  expect places(tab) == [west, middle, east] and has_outline(tab, vec2(76, 42), is_white)
  tab.finger_up()
  expect places(tab) == [west, middle, vec2(76, 42)]

  expect asks_to_start_over(tab) and tab.is_visible("Start over?")
}

// Drags 60 pixels north from this far below the middle sign's words. Returns how many pixels north
// the view has gone, and then each sign.
fn drag_north(tab: BrowserTab, below_words: F64) -> List<F64> {
  before = tab.bounding_boxes(css(".label-wing, .label-sign"))
  (x, y) = label_pixels(tab)[1]
  press_along(tab, [(x, y + below_words), (x, y + below_words - 60.0)])
  wait(300ms)
  after = tab.bounding_boxes(css(".label-wing, .label-sign"))
  List.filled_by(4, k => (before[6 + k].y - after[6 + k].y).round())
}

test "zoomed in, a drag moves a sign if it begins on one with the Sign tool, or else the view" {
  set_time_limit(5m)
  tab = open_with_sign_tool()
  point_at(tab, vec2(52, 47))
  for _ in 0..3 { tab.press_in(css(canvas), "+") }
  expect drag_north(tab, -200.0) == [60.0, 60.0, 60.0, 60.0]

  // An eighth of a tile is 8.9 pixels here, and the nearest whole number of them is seven.
  expect drag_north(tab, 15.0) == [0.0, 0.0, 62.0, 0.0]
  tab.click("Look")
  expect drag_north(tab, 15.0) == [60.0, 60.0, 60.0, 60.0]
}

test "a sign stays under the pointer though the view zooms in during its drag" {
  set_time_limit(5m)
  tab = open_with_sign_tool()
  hold(tab, [vec2(52, 48.4), vec2(60, 40.4)])
  width = tab.bounding_box(css(canvas)).width
  press_times(tab, "+", 2)
  expect label_pixels(tab)[2].0 - label_pixels(tab)[0].0 > width * 0.4
  tab.pointer_up()
  tab.press("0")
  expect places(tab) == [west, vec2(60, 43.5), east]
}

test "zoomed right in, a drag of less than a sixteenth of a tile changes nothing" {
  set_time_limit(10m)
  tab = open_with_sign_tool(size: (1920, 1080))
  (x, y) = pixel_of(tab, vec2(52, 48.4))
  point_at(tab, vec2(52, 48.4))
  for _ in 0..12 { tab.press_in(css(canvas), "+") }
  tile_pixels = (label_pixels(tab)[2].0 - label_pixels(tab)[1].0) / 14.0
  expect tile_pixels > 6.0 * 16.0
  press_along(tab, [(x, y), (x + 6.0, y)])
  tab.press("0")
  expect_no_change(tab)
  expect not asks_to_start_over(tab)
}
