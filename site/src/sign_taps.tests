// What a tap does to the signs, which sign a press is on, and whether it's a tap or a drag.
import math { tau }
import random { Rng }
import shading { Vec2, direction, vec2 }
import test_tabs { BrowserTab, TestColor, css, wait }
import ./rules/plan { outside_box }
import ./testing/buttons { asks_to_start_over }
import ./testing/input { hold, point_at, press_along, slide, tap }
import ./testing/looking {
  canvas, color_at, east, expect_no_change, measured_places, middle, not_in_court, pixel_of, places,
  west,
}
import ./testing/opening {
  await_frame, draw_a_frame, open_on_phone, open_palace, open_paused, open_with_sign_tool,
}

with test_tabs

test "a tap puts up a sign or takes one down, and a refusal is explained" {
  set_time_limit(2m)
  tab = open_palace()
  tab.click("Sign")
  tap(tab, vec2(76, 52))
  wait(300ms)
  expect tab.texts(css(".label-sign"))[3] == "No news yet doves are coming"

  tap(tab, vec2(76, 49))
  tap(tab, vec2(52, 35))
  wait(300ms)
  expect tab.count(css(".label-sign")) == 3
  expect tab.is_visible(not_in_court)
}

test "a ninth sign is refused, and so is taking down the last one that has news" {
  set_time_limit(20m)
  tab = open_with_sign_tool()
  added = List.filled_by(6, k => vec2(24 + F32(k) * 11, 26))
  for at in added { tap(tab, at) }
  expect places(tab) == [west, middle, east] + added[..5]
  expect tab.is_visible("The palace only has 8 signs. Take one down first.")

  for foot in [west, middle, east] { tap(tab, foot - vec2(0, 3.1)) }
  expect places(tab) == [east] + added[..5]
  expect tab.is_visible("The visitors need at least one sign that has news.")
}

test "a right click uses no tool" {
  set_time_limit(20m)
  tab = open_paused()
  for tool in ["Sign", "Path"] {
    tab.click(tool)
    tab.right_click(css(canvas))
  }

  expect_no_change(tab)
  expect not asks_to_start_over(tab)
  tab.click("Sign")
  tab.click(css(canvas))
  expect places(tab) == [west, middle, east, vec2(52, 30)]
}

// While the GPU is lost, requests pile up, and one frame then gets them all.
test "a tap finds the signs as the tap before it left them, however soon it comes" {
  set_time_limit(20m)
  tab = open_with_sign_tool()
  tab.lose_gpu(missing_for: 1s)
  wait(100ms)
  for _ in 0..2 { tap(tab, vec2(30, 30)) }
  (x, y) = pixel_of(tab, vec2(52, 48))
  for _ in 0..2 { press_along(tab, [(x, y), (x + 3.0, y)]) }
  wait(5s)
  expect places(tab) == [west, east, vec2(52, 48)]
}

test "on a phone, only a short slide on empty floor puts up a sign, where it ends" {
  set_time_limit(20m)
  is_short = each(true, false)
  tab = open_on_phone()
  slide(tab, vec2(30, 30), if is_short { vec2(32, 30) } else { vec2(34, 30) })
  added: List<Vec2> = if is_short { [vec2(32, 30)] } else { [] }
  expect places(tab) == [west, middle, east] + added
}

test "on a phone, a Look tap that slides off a sign stays on it" {
  set_time_limit(20m)
  tab = open_on_phone()
  press_along(tab, [pixel_of(tab, vec2(30, 30))], is_by_touch: true)
  tab.tap("Look")
  wait(300ms)
  story = tab.texts(css(".story"))
  press_along(tab, [pixel_of(tab, vec2(36, 27))], is_by_touch: true)
  wait(300ms)
  expect tab.texts(css(".story")) == story

  slide(tab, vec2(34, 27), vec2(36, 27))
  wait(300ms)
  expect tab.texts(css(".story")) == ["This sign is waiting for a dove from every wing."]
}

test "on a phone, a slide of two tiles moves the sign that it began on, with its news" {
  set_time_limit(20m)
  tab = open_on_phone()
  words = tab.texts(css(".label-sign"))
  slide(tab, vec2(52, 48.4), vec2(52, 46.4))
  expect places(tab) == [west, vec2(52, 49.5), east]
  slide(tab, vec2(52, 46.4), vec2(52, 48.4))

  // This one ends on the neighbor's board.
  slide(tab, vec2(66, 48.4), vec2(62, 48.4))
  slide(tab, vec2(56, 48.4), vec2(58, 48.4))
  expect places(tab) == [west, vec2(54, 51.5), vec2(62, 51.5)]

  slide(tab, vec2(38, 48.4), vec2(40.5, 48.4))
  expect places(tab)[0] == vec2(40.5, 51.5) and tab.texts(css(".label-sign")) == words
}

test "a press that stirs by under 4 pixels is a tap on the sign that it began on" {
  set_time_limit(20m)
  tab = open_with_sign_tool()
  (x, y) = pixel_of(tab, vec2(66, 47))
  press_along(tab, [(x, y), (x, y - 3.0)])
  expect places(tab) == [west, middle]

  (west_x, west_y) = pixel_of(tab, vec2(38, 48.4))
  press_along(tab, [(west_x, west_y), (west_x + 2.0, west_y)], is_by_touch: true)
  expect places(tab) == [middle]
}

test "a tap that begins beside a sign and ends on it doesn't take it down" {
  set_time_limit(20m)
  tab = open_with_sign_tool()
  (x, y) = pixel_of(tab, vec2(56.54, 48.4))
  press_along(tab, [(x + 1.0, y), (x - 2.0, y)])
  expect places(tab).starts_with([west, middle, east])
}

// No frame comes between the key and the release.
test "a tap does nothing if a key changes the signs or the tool while it's held" {
  set_time_limit(20m)
  tab = open_with_sign_tool()
  added = vec2(76, 42)
  for (tool, at, key) in [
    ("1", middle, "4"),
    ("6", middle, "4"),
    ("4", added, "enter"),
    ("4", east, "enter"),
    ("4", west, "shift+up"),
  ] {
    tab.press(tool)
    hold(tab, [at])
    tab.press(key)
    tab.pointer_up()
  }

  expect places(tab) == [vec2(38, 50.5), middle, added]
}

test "a press isn't ended by another pointer that's let go over the palace" {
  set_time_limit(20m)
  tab = open_with_sign_tool()
  tab.point_at(css(".hint"), 5.0, 5.0)
  tab.pointer_down()
  (x, y) = pixel_of(tab, middle)
  tab.finger_down(css(canvas), x, y)
  point_at(tab, vec2(30, 30))
  tab.pointer_up()
  expect places(tab) == [west, middle, east]
  tab.finger_up()
  expect places(tab) == [west, east]
}

// ## A sign's words

// The middle of a sign's words, in the canvas's pixels.
fn words_pixel(tab: BrowserTab, index: Int) -> (F64, F64) {
  (picture, box) = (tab.bounding_box(css(canvas)), tab.bounding_boxes(css(".label-sign"))[index])
  (box.x + box.width / 2.0 - picture.x, box.y + box.height / 2.0 - picture.y)
}

test "on a phone, a sign can be dragged, taken down and looked at by its words" {
  set_time_limit(20m)
  tab = open_on_phone()
  view_before = tab.bounding_boxes(css(".label-wing"))
  (x, y) = words_pixel(tab, 1)
  press_along(tab, [(x, y), (x + 30.0, y - 30.0)], is_by_touch: true)
  expect places(tab) == [west, vec2(60, 43.5), east]
  expect tab.bounding_boxes(css(".label-wing")) == view_before
  press_along(tab, [words_pixel(tab, 1)], is_by_touch: true)
  expect places(tab) == [west, east]

  // A blank sign has a story of its own, whatever the others have heard.
  tap(tab, vec2(30, 30))
  tab.tap("Look")
  for (index, story) in [
    (2, "This sign is waiting for a dove"),
    (1, "the shortest line is at Taxes 3: empty 10 s ago"),
    (0, "the shortest line is at Taxes 3: empty 12 s ago"),
  ] {
    await_frame()
    press_along(tab, [words_pixel(tab, index)], is_by_touch: true)
    wait(300ms)
    expect tab.has_text(css(".story"), story)
  }
}

test "the pointer only has the outline of a new sign where a tap would put one up" {
  set_time_limit(20m)
  tab = open_with_sign_tool()
  tab.click("Read the carpets")
  var colors = List<TestColor>()

  // The outline's board covers this spot from either of the first two places, but not the third.
  for at in [vec2(52, 45), vec2(56.5, 45), vec2(76, 52)] {
    point_at(tab, at)
    draw_a_frame(tab)
    colors.push(color_at(tab, vec2(54, 41.9)))
  }

  expect colors[0] == colors[2] and colors[1].r > colors[2].r + 20
}

// ## Any press

// On the phone.
const tile_pixels: F32 = 3.75

// What's drawn of one sign, in tiles.
data Part { sign: Int, center: Vec2, half_size: Vec2 }

// From back to front. The words lie over all the boards, in the page's order.
fn parts_of(tab: BrowserTab, feet: [Vec2]) -> List<Part> {
  boxes = tab.bounding_boxes(css(".label-sign"))
  words = List.filled_by(feet.size, sign => {
    half_size = vec2(F32(boxes[sign].width), F32(boxes[sign].height)) / tile_pixels / 2
    Part { sign, center: feet[sign] - vec2(0, 4.65 + half_size.y), half_size }
  })

  boards = List
    .filled_by(feet.size, sign => Part {
      sign,
      center: feet[sign] - vec2(0, 3.1),
      half_size: vec2(4.54, 1.54),
    })
    .sorted_by(board => (board.center.y * 20).round())

  boards + words
}

// Whether a place is clear of the posts, and of the edges of the parts, where it might be in doubt.
fn is_clear(at: Vec2, feet: [Vec2], parts: [Part]) -> Bool {
  parts.all(part => outside_box(at, part.center, part.half_size).abs() > 0.1)
    and feet.all(foot => (at - foot).length() > 2.3)
}

// A place on or beside a part of any sign but the first.
fn draw_start(edit rng: Rng, feet: [Vec2], parts: [Part]) -> Vec2 {
  for _ in 0..1000 {
    (part, (x, y)) = (parts[rng.below(parts.size)], rng.float32_pair())
    at = part.center + vec2(x * 2 - 1, y * 2 - 1) * (part.half_size + 0.8)
    if part.sign > 0 and is_clear(at, feet, parts) { return at }
  }

  panic("there's no such place")
}

fn are_near(a: [Vec2], b: [Vec2]) -> Bool {
  a.size == b.size and List.filled_by(a.size, k => (a[k] - b[k]).length()).all(gap => gap < 0.125)
}

// The first sign stays out of it, so that any other may be taken down. The rest overlap.
test "any press affects only the sign that it began on, and is a drag once it has gone 4 pixels" {
  set_time_limit(15m)
  is_by_touch = each(false, true)
  tab = open_on_phone()
  var rng = random.new(if is_by_touch { 1 } else { 2 }), seen = Set<Text>()
  for at in [vec2(66, 34), vec2(70, 36), vec2(73, 38)] { tap(tab, at) }
  for foot in [middle, east] { tap(tab, foot) }
  var before = measured_places(tab)
  for _ in 0..40 {
    if before.size < 4 {
      // Nothing is drawn just below the foot of the sign in front.
      front = before[1..].max_by(foot => foot.y) else panic("two are left")
      tap(tab, if front.y < 45 { front + vec2(0, 2) } else { vec2(70, 34) })
      before = measured_places(tab)
    }

    parts = parts_of(tab, before)
    start = draw_start(edit rng, before, parts)

    // In pixels. A press may stray and come back.
    lengths: [F32; 7] = [0, 2, 3, 3.8, 4.2, 7, 12]
    offsets = List.filled_by(1 + rng.below(2), _ => {
      direction(F32(rng.float()) * tau) * lengths[rng.below(7)]
    })

    (x, y) = pixel_of(tab, start)
    path = offsets.map(offset => (x + F64(offset.x), y + F64(offset.y)))
    press_along(tab, [(x, y)] + path, is_by_touch: is_by_touch)

    after = measured_places(tab)
    var expected = copy before
    match parts.last_where(part => outside_box(start, part.center, part.half_size) < 0) {
      none => {
        seen.add("elsewhere")
        if after.size > before.size {
          expected.push(start + offsets[offsets.size - 1] / tile_pixels)
        }
      }
      some(part) if offsets.all(offset => offset.length() < 4) => {
        seen.add("tap")
        expected.remove(part.sign)
      }
      some(part) => {
        seen.add("drag")
        expected[part.sign] += offsets[offsets.size - 1] / tile_pixels
      }
    }

    expect are_near(after, expected)
    before = after
  }

  expect seen.size == 3
}
