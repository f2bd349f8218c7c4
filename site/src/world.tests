import shading { vec2 }
import test_tabs { BrowserTab, TestColor, css, wait }
import ./rules/palace { Settings }
import ./rules/samples { figures_of_three_visitors }
import ./testing/buttons { agree, asks_to_bring_back, asks_to_start_over, run_trial, titles }
import ./testing/input { drag, tap }
import ./testing/looking { color_at, headcount, is_carpet, is_marble }
import ./testing/opening { draw_a_frame, open_paused }

const marble = vec2(78, 53)

fn world_of(palace: Palace) -> World { World { seed: 1, palace } }

test "bringing back asks just when paths or signs would be lost that no row has" {
  var results = Results(), world = world_of(Palace(1))
  usual = world.palace.design()
  start_over = Request.reopen(:start_over, may_discard: false)
  bring_back = Request.reopen(:bring_back(usual), may_discard: false)
  expect world.grant(bring_back, results) succeeds

  world.palace.place_sign(marble)
  results.add(usual, figures_of_three_visitors())
  expect world.grant(bring_back, results) fails WouldDiscard { .. }

  // The row needn't have the same habits or sliders.
  results.add(world.palace.design(), figures_of_three_visitors())
  world.palace.teach_everyone(:follow)
  world.palace.settings = Settings { arrivals: 1, dove_speed: 1 }
  var saved = copy world
  expect saved.grant(start_over, results) fails WouldDiscard { .. }
  expect saved.grant(bring_back, results) succeeds
  expect saved.palace.design() == usual and saved.grant(start_over, results) succeeds

  results.remove(2)
  expect world.grant(bring_back, results) fails WouldDiscard { .. }
  expect world.palace.signs.size == 4
}

fn color_of_marble(tab: BrowserTab) -> TestColor {
  draw_a_frame(tab)
  color_at(tab, vec2(76, 52.6))
}

test "a design is brought back, with a question first if a path would be lost" with test_tabs {
  set_time_limit(15m)
  tab = open_paused()
  tab.click("Sign")
  tap(tab, vec2(30, 30))
  tab.type("Dove speed", "12")
  first = run_trial(tab)
  tab.click("Close")

  tab.click("Path")
  drag(tab, vec2(72, 53), vec2(82, 53))
  tab.type("Dove speed", "3")
  tab.type("Arrivals", "2")
  expect asks_to_bring_back(tab, 1) and tab.is_focused("Cancel")
  tab.press("escape")
  tab.click("Close")
  expect is_carpet(color_of_marble(tab)) and tab.is_visible("No news yet")
  expect tab.texts(css(".sliders b")) == ["3", "2"]

  _ = run_trial(tab)
  expect not asks_to_bring_back(tab, 1) and not tab.is_visible(css("dialog"))
  expect headcount(tab) == [0, 0, 0, 0] and is_marble(color_of_marble(tab))
  expect tab.count(css(".label-sign")) == 4 and not tab.is_visible("No news yet")
  expect tab.texts(css(".sliders b")) == ["12", "42"] and tab.value("Dove speed") == "12"
  expect run_trial(tab) == first

  tab.click("Close")
  tab.click("Pause")
  wait(2s)
  expect 55 < headcount(tab)[0] < 115
  expect asks_to_start_over(tab)
  agree(tab)
  expect tab.count(css(".label-sign")) == 3 and tab.texts(css(".sliders b")) == ["12", "42"]
  tab.click("Trials")
  expect titles(tab) == ["Trial 1 Best", "Trial 2", "Trial 3"]
}

test "after a yes, a design replaces paths and signs that no row has" with test_tabs {
  set_time_limit(5m)
  tab = open_paused(arrivals: 1)
  _ = run_trial(tab)
  tab.click("Close")
  tab.click("Sign")
  tap(tab, marble)
  expect asks_to_bring_back(tab, 1)
  agree(tab, to: "Bring back")
  expect tab.count(css(".label-sign")) == 3 and headcount(tab) == [0, 0, 0, 0]

  // These are the usual paths and signs, so there's nothing to ask about.
  expect not asks_to_start_over(tab)
}

test "signs that are still blank give the same trial as those put up in the other order"
    with test_tabs {
  set_time_limit(15m)
  (west, east) = (vec2(46, 35), vec2(58, 35))
  tab = open_paused()
  tab.type("Dove speed", "1")
  tab.click("Sign")
  for at in [west, east] { tap(tab, at) }
  first = run_trial(tab)
  tab.click("Close")
  expect tab.count(css(".label-sign b", text: "No news yet")) == 2

  // `agree` would wait for a frame, and these taps come before one.
  expect asks_to_start_over(tab)
  tab.click(css("dialog button", text: "Start over"))
  for at in [east, west] { tap(tab, at) }
  tab.click("Fast forward")
  wait(65s / 4)
  expect tab.count(css(".label-sign")) == 5 and not tab.is_visible("No news yet")
  expect run_trial(tab) == first
}
