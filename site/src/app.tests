import shading { vec2 }
import test_tabs { open_tab, wait }
import ./looking { color_at, is_carpet, is_marble, open_palace, redraw }

with test_tabs

test "the palace has carpets, marble, a fountain, walls and a garden" {
  set_time_limit(2m)
  tab = open_palace()
  redraw(tab)
  expect is_carpet(color_at(tab, vec2(74, 43.3))) and is_carpet(color_at(tab, vec2(95, 47)))
  expect is_marble(color_at(tab, vec2(76, 52))) and is_marble(color_at(tab, vec2(26, 35.5)))

  water = color_at(tab, vec2(55, 36.2))
  expect water.b > water.r + 40
  wall = color_at(tab, vec2(25, 56.5))
  expect wall.r > 130 and wall.r > wall.b
  lawn = color_at(tab, vec2(10, 10))
  expect lawn.g > lawn.r + 10 and lawn.g < 90
}

test "a browser with no GPU is told so" {
  tab = open_tab("/")
  wait(50ms)
  expect tab.is_visible("This page needs WebGPU.")
}
