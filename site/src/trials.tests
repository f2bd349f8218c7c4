import shading { vec2 }
import test_tabs { BrowserTab, css, role, wait }
import ./rules/palace { Palace }
import ./rules/samples { figures_for }
import ./testing/buttons {
  agree, asks_to_start_over, await_table, figures_of, rows, run_button, run_trial, titles,
}
import ./testing/input { drag, hold, point_at, tap }
import ./testing/looking { headcount }
import ./testing/opening { open_paused }

with test_tabs

fn number_in(text: Str) -> F64 {
  text.replace(",", "").replace(" s", "").to_float() else panic("{text} isn't a number")
}

test "trials of one design agree, and the best of those with the same crowd is marked" {
  set_time_limit(15m)
  tab = open_paused()
  counts = headcount(tab)
  first = run_trial(tab)
  expect 4750.0 <= number_in(first[0]) <= 5350.0 and 30.0 <= number_in(first[4]) <= 45.0
  expect titles(tab) == ["Trial 1"] and headcount(tab) == counts
  expect rows(tab)[0][2..5] == ["West compare Middle trust East follow", "6", "42"]

  // The page prints what the rules give.
  twin = figures_for(Palace(1))
  times = [twin.walking, twin.waiting, twin.in_all] + twin.by_habit.filter_map(tenths => tenths)
  expect first.map(number_in)
    == [F64(twin.visitors), F64(twin.longest_line)] + times.map(tenths => F64(tenths) / 10.0)

  tab.click("Close")
  tab.click("Start over")
  tab.click("Fast forward")
  wait(60s / 4)
  tab.click("Run a trial")
  wait(200ms)
  expect tab.is_visible("Cancel the trial")
  tab.click("Teach everyone")
  await_table(tab)
  expect figures_of(rows(tab)[1]) == first and titles(tab) == ["Trial 1 Best", "Trial 2"]

  third = run_trial(tab)
  expect third[0] == first[0] and number_in(third[2]) > number_in(first[2])
  expect 18.0 <= number_in(third[4]) <= 23.0 and third[5..] == ["–", third[4], "–"]
  expect titles(tab) == ["Trial 1", "Trial 2", "Trial 3 Best"]
  expect (first[4], third[4]) == ("34.6 s", "20.0 s")  // README.md gives these.

  tab.click("Close")
  tab.type("Arrivals", "20")
  _ = run_trial(tab)
  expect titles(tab) == ["Trial 1", "Trial 2", "Trial 3 Best", "Trial 4"]
  tab.click("Remove trial 3")
  expect titles(tab) == ["Trial 1 Best", "Trial 2", "Trial 4"]
  _ = run_trial(tab)
  expect titles(tab) == ["Trial 1 Best", "Trial 2", "Trial 4 Best", "Trial 5"]
}

test "a trial has what each kind of tool did to the design" {
  set_time_limit(15m)
  tab = open_paused(arrivals: 20)
  tab.type("Dove speed", "12")
  tab.click("Sign")
  tap(tab, vec2(30, 30))
  drag(tab, vec2(52, 48.4), vec2(52, 40.4))
  tab.click("Lift")
  tap(tab, vec2(38, 53))
  tab.click("Follow")
  tap(tab, vec2(38, 57.5))
  expect run_trial(tab) == ["2,384", "117", "14.6 s", "13.5 s", "28.0 s", "25.6 s", "–", "32.0 s"]
  expect rows(tab)[0][2] == "West follow Middle trust East follow"
}

test "a trial that fills its own palace brings up no notice, and shows its progress" {
  set_time_limit(20m)
  tab = open_paused(arrivals: 70)
  counts = headcount(tab)
  tab.click("Teach everyone")
  comparers = run_trial(tab)
  tab.click("Close")
  tab.click("Follow")
  tab.click("Teach everyone")
  tab.type("Dove speed", "1")
  tab.click("Run a trial")
  wait(100ms)
  var shown = List<F64>()
  while not tab.is_visible(css(".trials")) {
    expect tab.count(css(".notice")) == 0 and shown.size < 100
    value = tab.attribute(role(:progressbar), "value") else panic("it has no value")
    expect tab.texts(css(run_button)) == ["Cancel {value}%"]
    shown.push(number_in(value))
    wait(100ms)
  }

  expect shown == shown.sorted() and shown[0] < 30.0 and shown[shown.size - 1] > 80.0
  expect 8000.0 <= number_in(comparers[0]) <= 8800.0
  expect figures_of(rows(tab)[1])[0] == comparers[0]
  expect figures_of(rows(tab)[1])
    == ["8,403", "860", "7.5 s", "134.5 s", "142.0 s", "–", "–", "142.0 s"]
  expect headcount(tab)[0] == counts[0] and tab.count(css(".notice")) == 0
}

test "a trial is refused with no arrivals or no room, and one that's canceled leaves no row" {
  set_time_limit(10m)
  tab = open_paused(arrivals: 0)
  tab.click("Run a trial")
  wait(300ms)
  expect tab.is_visible("A trial needs visitors. Turn up the arrivals.")

  tab.type("Arrivals", "42")
  tab.click("Run a trial")
  wait(150ms)
  tab.click("Cancel the trial")
  wait(2s)
  expect not tab.is_visible(css(".trials"))
  tab.click("Trials")
  expect rows(tab) == [] and tab.has_text(css(".trials"), "A trial tries your design")
  tab.click("Close")

  tab.type("Arrivals", "1")
  for _ in 0..8 { _ = run_trial(tab) }
  expect titles(tab)[0] == "Trial 1 Best" and titles(tab)[7] == "Trial 8"
  tab.click(css(".trials .run button"))
  wait(2s)
  expect tab.is_visible("There's room for eight trials. Remove one first.") and rows(tab).size == 8

  tab.click("Remove trial 8")
  tab.click(css(".trials .run button"))
  wait(2s)
  expect titles(tab)[6..] == ["Trial 7", "Trial 9"]

  tab.reload()
  tab.click("Trials")
  expect rows(tab) == []
}

// While the GPU is lost, requests pile up, and one frame then gets them all.
test "a trial has the design as it was at the press, and a second press starts no other" {
  set_time_limit(5m)
  tab = open_paused(arrivals: 2)
  tab.lose_gpu(missing_for: 1s)
  wait(100ms)
  tab.type("Dove speed", "9")
  tab.click("Teach everyone")
  tab.click("Run a trial")
  tab.type("Arrivals", "3")
  tab.click("Follow")
  tab.click("Teach everyone")
  tab.click("Run a trial")
  wait(5s)
  expect rows(tab).map(row => row[2..5].join(", "))
    == ["West compare Middle compare East compare, 9, 2"]
}

test "a double click doesn't cancel the trial that it starts, or remove a second row" {
  set_time_limit(5m)
  tab = open_paused(arrivals: 1)
  tab.double_click("Run a trial")
  wait(3s)
  expect titles(tab) == ["Trial 1"]

  // The table fills this window, so the next row takes the very place of one that's removed.
  tab.resize(640, 360)
  for _ in 0..3 { _ = run_trial(tab) }
  tab.scroll_by(css(".trial-rows"), 0.0, -1000.0)
  tab.double_click("Remove trial 1")
  expect titles(tab) == ["Trial 2 Best", "Trial 3", "Trial 4"]
}

test "the table waits for the answer to a question, and a trial outlasts starting over" {
  set_time_limit(5m)
  tab = open_paused(arrivals: 1)
  tab.click("Sign")
  tap(tab, vec2(76, 52))
  tab.click("Run a trial")
  tab.click("Start over")
  wait(3s)
  expect tab.is_focused("Cancel") and not tab.is_visible(css(".trials"))
  agree(tab)
  expect titles(tab) == ["Trial 1"] and tab.count(css(".label-sign")) == 3
}

test "a stroke that the table interrupts doesn't go on once it has closed" {
  set_time_limit(5m)
  tab = open_paused(arrivals: 1)
  tab.click("Run a trial")
  tab.click("Path")
  hold(tab, [vec2(8, 8)])
  await_table(tab)
  tab.pointer_up()
  tab.press("escape")
  point_at(tab, vec2(8, 30))
  point_at(tab, vec2(78, 53))
  expect not asks_to_start_over(tab) and headcount(tab)[0] == 0
}

// Tabs until the focus is on this control, and presses it.
fn press_by_keyboard(tab: BrowserTab, target: Str) {
  for _ in 0..30 {
    if not tab.is_focused(target) { tab.press("tab") }
  }

  expect tab.is_focused(target)
  tab.press("enter")
  wait(100ms)
}

test "trials can be run, canceled, brought back and removed with the keyboard alone" {
  set_time_limit(5m)
  tab = open_paused(arrivals: 1)
  press_by_keyboard(tab, "Run a trial")
  expect tab.is_focused("Cancel the trial")
  tab.press("space")
  expect tab.is_focused("Run a trial")
  tab.press("enter")
  await_table(tab)
  expect titles(tab) == ["Trial 1"] and tab.is_focused(css(".trials h2"))

  press_by_keyboard(tab, "Bring back trial 1")
  wait(300ms)
  expect headcount(tab)[0] == 0 and tab.is_focused("Run a trial")
  press_by_keyboard(tab, role(:button, "Trials"))
  press_by_keyboard(tab, "Remove trial 1")
  expect rows(tab) == [] and tab.is_focused(css(".trials h2"))
  tab.press("escape")
  expect not tab.is_visible(css(".trials"))
}

test "trials work by touch, even if the table opens under a finger" {
  set_time_limit(5m)
  tab = open_paused(arrivals: 1, has_touch_screen: true)
  tab.resize(360, 640)
  tab.tap("Run a trial")
  tab.finger_down(css("canvas"), 100.0, 100.0)
  tab.finger_move(css("canvas"), 120.0, 100.0)
  await_table(tab)
  tab.finger_up()
  tab.tap("Bring back trial 1")
  wait(300ms)
  expect headcount(tab)[0] == 0

  // If the first finger still counted as down, this one would begin a pinch.
  tab.tap("Sign")
  tab.finger_down(css("canvas"), 260.0, 130.0, finger: 2)
  tab.finger_up(finger: 2)
  wait(300ms)
  expect tab.count(css(".label-sign")) == 4

  tab.tap(role(:button, "Trials"))
  tab.tap("Remove trial 1")
  expect rows(tab) == []
}
