// A design is the same however its signs got to their places.
import shading { vec2 }
import test_tabs { wait }
import ./hand { press_times }
import ./looking { press_along }
import ./moving { east, open_by_keyboard, open_with_sign_tool, places, west }
import ./trials { run_trial, titles }
import ./world { asks_to_bring_back }

with test_tabs

test "a sign that's dragged away and back gives the same trial as before" {
  set_time_limit(15m)
  tab = open_with_sign_tool(size: (1280, 720))
  first = run_trial(tab)
  expect (first[0], first[1], first[4]) == ("5,006", "211", "34.6 s")
  tab.click("Close")

  press_along(tab, [(636.0, 528.0), (768.0, 440.0)])
  press_along(tab, [(768.0, 440.0), (636.0, 528.0)])
  expect run_trial(tab) == first and titles(tab) == ["Trial 1 Best", "Trial 2"]
  tab.click("Remove trial 2")
  expect not asks_to_bring_back(tab, 1)
}

test "by keyboard, a sign that's put up at a place gives the same trial as one that's moved there" {
  set_time_limit(15m)
  var figures = List<List<Text>>()
  for keys in [["enter", "right", "enter"], ["enter", "enter", "shift+right"]] {
    tab = open_by_keyboard(size: (1280, 720))
    press_times(tab, "down", 4)
    for key in keys {
      tab.press(key)
      wait(110ms)
    }

    expect places(tab) == [west, east, vec2(53, 52)]
    figures.push(run_trial(tab))
    tab.close()
  }

  expect figures[0] == figures[1]
}
