import shading { vec2 }
import test_tabs { BrowserTab, css, wait }
import ./rules/habits { Habit }
import ./testing/buttons { rows, run_trial }
import ./testing/input { drag, hold, point_at, press_times, tap }
import ./testing/looking { color_at, habit_of, is_carpet, is_marble, is_water, pixel_of }
import ./testing/opening { draw_a_frame, open_palace, open_paused, redraw }

with test_tabs

test "a drag lays a carpet, and another lifts it" {
  set_time_limit(8m)
  tab = open_palace()
  tab.click("Path")
  drag(tab, vec2(72, 53), vec2(82, 53))
  redraw(tab)
  expect is_carpet(color_at(tab, vec2(76, 52.6))) and is_marble(color_at(tab, vec2(74, 49)))

  tab.click("Lift")
  drag(tab, vec2(72, 53), vec2(82, 53))
  redraw(tab)
  expect is_marble(color_at(tab, vec2(76, 52.6)))
}

test "a brush changes a gate's lanterns, and the coats that it passes over" {
  set_time_limit(2m)
  tab = open_palace()
  lanterns = [vec2(34.5, 58.4), vec2(48.5, 58.4), vec2(69.5, 58.4)]
  stream = List.filled_by(20, k => vec2(51 + F32(k % 5) * 0.45, 53 + F32(k / 5) * 0.6))
  redraw(tab)
  expect lanterns.filter_map(at => habit_of(color_at(tab, at))) == [:compare, :trust, :follow]
  expect stream.any(at => habit_of(color_at(tab, at)) == :trust)

  drag(tab, vec2(52, 50), vec2(52, 57))
  redraw(tab)
  expect lanterns.filter_map(at => habit_of(color_at(tab, at))) == [:compare, :compare, :follow]
  coats = stream.filter_map(at => habit_of(color_at(tab, at)))
  expect coats.has(:compare) and not coats.has(:trust)
}

test "a click teaches each gate whose lantern is under the ring, and no other" {
  set_time_limit(8m)
  tab = open_paused(arrivals: 1)
  lanterns = [vec2(41.5, 58.4), vec2(48.5, 58.4), vec2(55.5, 58.4), vec2(62.5, 58.4)]
  for (at, middle) in [(vec2(52, 51), Habit.trust), (vec2(57, 57.5), Habit.compare)] {
    tap(tab, at)
    point_at(tab, vec2(30, 30))
    draw_a_frame(tab)
    expect lanterns.filter_map(spot => habit_of(color_at(tab, spot)))
      == [:compare, middle, middle, :follow]
  }

  _ = run_trial(tab)
  expect rows(tab)[0][2] == "West compare Middle compare East follow"
}

test "a held brush works under the pointer that's down, and never under another" {
  set_time_limit(6m)
  tab = open_palace()
  (gate, lantern) = (vec2(52, 57), vec2(55.9, 58.8))
  (x, y) = pixel_of(tab, vec2(78, 52))
  for does_finger_slide in [false, true] {
    for does_mouse_stir in [false, true] {
      point_at(tab, gate)
      tab.finger_down(css("canvas"), x, y)
      if does_finger_slide { tab.finger_move(css("canvas"), x + 30.0, y) }
      if does_mouse_stir { point_at(tab, gate + vec2(0.5, 0)) }
      wait(50ms)
      tab.finger_up()
      redraw(tab)
      expect habit_of(color_at(tab, lantern)) == :trust
    }
  }

  hold(tab, [gate])
  redraw(tab)
  expect habit_of(color_at(tab, lantern)) == :compare
}

test "the wheel zooms in, and the words move with the picture" {
  set_time_limit(2m)
  tab = open_palace()
  before = between_wings(tab)
  for _ in 0..3 { tab.scroll_by(css("canvas"), 0.0, -300.0) }
  redraw(tab)
  scale = F32(between_wings(tab) / before)
  expect scale > 1.5

  middle = vec2(52, 30)
  expect is_water(color_at(tab, middle + (vec2(55, 36.2) - middle) * scale))
}

// How far apart the names of the two outer northern wings are.
fn between_wings(tab: BrowserTab) -> F64 {
  boxes = tab.bounding_boxes(css(".label-wing"))
  boxes[4].x + boxes[4].width / 2.0 - boxes[2].x - boxes[2].width / 2.0
}

test "on a phone the page fits, and two fingers zoom without using the tool" {
  set_time_limit(2m)
  tab = open_palace()
  tab.resize(390, 800)
  wait(300ms)
  for part in [".tools button", ".sliders label", ".title", ".ledger", ".label-wing"] {
    expect tab.bounding_boxes(css(part)).all(box => box.x >= 0.0 and box.x + box.width <= 390.0)
  }

  tab.click("Sign")
  before = between_wings(tab)
  (x, y) = pixel_of(tab, vec2(52, 26))
  tab.finger_down(css("canvas"), x - 20.0, y)
  tab.finger_down(css("canvas"), x + 20.0, y, finger: 2)
  tab.finger_move(css("canvas"), x + 60.0, y, finger: 2)
  tab.finger_up(finger: 2)
  tab.finger_up()
  wait(300ms)
  expect 1.9 < between_wings(tab) / before < 2.1 and tab.count(css(".label-sign")) == 3

  tab.press_in(css("canvas"), "0")
  expect 0.99 < between_wings(tab) / before < 1.01
}

// The cross starts at (52, 30), and each arrow moves it by a tile. The match has no `else`, so a
// new tool has to be given its keys here.
test "every tool can be used with the keyboard alone" {
  set_time_limit(16m)
  tab = open_palace()
  tab.focus(css("canvas"))
  tab.press("p")
  press_times(tab, "down", 23)
  for chosen in Tool.all {
    tab.press(chosen.key)
    match chosen {
      :look => {
        tab.press("enter")
        wait(250ms)
        expect tab.has_text(css(".story"), "Visitor ")
        press_times(tab, "right", 20)
      }
      :path => {
        press_times(tab, "shift+right", 6)
        redraw(tab)
        expect is_carpet(color_at(tab, vec2(75, 52.6))) and is_marble(color_at(tab, vec2(74, 49)))
      }
      :lift => {
        press_times(tab, "shift+left", 6)
        redraw(tab)
        expect is_marble(color_at(tab, vec2(75, 52.6)))
      }
      :sign => {
        for count in [4, 3] {
          tab.key_down("space")
          tab.key_repeat("space")
          tab.key_up("space")
          wait(250ms)
          expect tab.count(css(".label-sign")) == count
        }

        press_times(tab, "down", 4)
        press_times(tab, "left", 6)
      }
      :trust | :compare | :follow => {
        tab.press("enter")
        redraw(tab)
        expect habit_of(color_at(tab, vec2(69.9, 58.7))) == chosen.teaches()
      }
    }
  }
}

test "the cross shows where the keys work, and at the edge it moves the lens" {
  set_time_limit(2m)
  tab = open_palace()
  expect not tab.is_visible(css(".cross"))
  tab.press("tab")
  press_times(tab, "right", 3)
  box = tab.bounding_box(css(".cross"))
  (x, y) = pixel_of(tab, vec2(55, 30))
  expect (box.x + box.width / 2.0 - x).abs() < 1.0
  expect (box.y + box.height / 2.0 - y).abs() < 1.0

  // The cross is 29 steps from the top, where it stops.
  press_times(tab, "+", 3)
  before = tab.bounding_boxes(css(".label-wing"))[3].y
  press_times(tab, "up", 34)
  step = tab.bounding_box(css("canvas")).height / 60.0
  expect (tab.bounding_boxes(css(".label-wing"))[3].y - before - 5.0 * step).abs() < 1.0
  expect tab.bounding_box(css(".cross")).y > -step
}
