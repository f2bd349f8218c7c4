import shading { vec2 }
import test_tabs { open_tab, wait }
import ./looking { color_at, habit_of, is_carpet, is_marble, open_palace, redraw }
import ./rules/habits { Habit }
import ./rules/palace { everyone_in }

with test_tabs

test "the palace has carpets, marble, a fountain, walls and a garden" {
  set_time_limit(2m)
  tab = open_palace()
  redraw(tab)
  expect is_carpet(color_at(tab, vec2(74, 43.3))) and is_carpet(color_at(tab, vec2(95, 47)))
  expect is_marble(color_at(tab, vec2(76, 52))) and is_marble(color_at(tab, vec2(26, 35.5)))

  water = color_at(tab, vec2(55, 36.2))
  expect water.b > water.r + 40
  wall = color_at(tab, vec2(25, 56.5))
  expect wall.r > 130 and wall.r > wall.b
  lawn = color_at(tab, vec2(10, 10))
  expect lawn.g > lawn.r + 10 and lawn.g < 90
}

test "visitors are drawn where they are, in the colors of their habits" {
  set_time_limit(2m)
  tab = open_palace()
  redraw(tab)

  // The page's palace has the same seed, and is no more than a tick ahead of this one. A visitor
  // may be hidden by someone in front, so most of them have to show and not all.
  twin = World(1).palace
  for habit in Habit.all {
    sample = everyone_in(twin).filter(visitor => visitor.habit == habit).reversed()[..20]
    seen =
      sample.count(visitor => habit_of(color_at(tab, visitor.body.at - vec2(0, 0.25))) == habit)
    expect seen >= 12
  }
}

test "the palace is drawn again after the GPU is lost" {
  set_time_limit(2m)
  tab = open_palace()
  tab.lose_gpu(missing_for: 1s)
  wait(3s)
  redraw(tab)
  expect is_carpet(color_at(tab, vec2(74, 43.3))) and is_marble(color_at(tab, vec2(76, 52)))
}

test "a browser with no GPU is told so" {
  tab = open_tab("/")
  wait(50ms)
  expect tab.is_visible("This page needs WebGPU.")
}
