import shading { vec2 }
import test_tabs { BrowserTab, css, open_tab, wait }
import ./testing/buttons { agree, asks_to_start_over }
import ./testing/input { drag, tap }
import ./testing/looking { color_at, habit_of, headcount, not_in_court }
import ./testing/opening { open_palace, redraw }

with test_tabs

fn arrivals_in_two_seconds(tab: BrowserTab) -> Int {
  wait(300ms)
  before = headcount(tab)[0]
  wait(2s)
  headcount(tab)[0] - before
}

test "the palace can be paused and hurried, and its gates shut" {
  set_time_limit(8m)
  tab = open_palace()
  tab.set_frame_rate(10)
  expect 55 < arrivals_in_two_seconds(tab) < 115
  tab.click("Pause")
  expect arrivals_in_two_seconds(tab) == 0
  tab.press("f")
  expect 260 < arrivals_in_two_seconds(tab) < 410
  tab.type("Arrivals", "0")
  expect arrivals_in_two_seconds(tab) == 0
}

test "each slider shows its value" {
  set_time_limit(2m)
  tab = open_tab("/")
  expect tab.texts(css(".sliders b")) == ["6", "42"]
  tab.type("Dove speed", "30")
  tab.type("Arrivals", "0")
  expect tab.texts(css(".sliders b")) == ["30", "0"]
}

test "faster doves bring fresher news" {
  set_time_limit(2m)
  tab = open_palace()
  tab.set_frame_rate(10)
  expect tab.texts(css(".label-sign span")).all(text => age_of(text) >= 6)
  tab.type("Dove speed", "30")
  wait(5s)
  expect tab.texts(css(".label-sign span")).all(text => age_of(text) <= 4)
}

fn age_of(text: Str) -> Int {
  text.words().list().reversed()[2].to_int()
    else panic("it should end with a number of seconds ago")
}

test "teaching everyone changes every gate, and starting over undoes it" {
  set_time_limit(8m)
  tab = open_palace()
  lanterns = [vec2(34.5, 58.4), vec2(48.5, 58.4), vec2(69.5, 58.4)]
  tab.press("7")
  tab.click("Teach everyone")
  redraw(tab)
  expect lanterns.filter_map(at => habit_of(color_at(tab, at))) == [:follow, :follow, :follow]

  expect not asks_to_start_over(tab)
  redraw(tab)
  expect lanterns.filter_map(at => habit_of(color_at(tab, at))) == [:compare, :trust, :follow]
  expect headcount(tab)[0] < 40 and tab.texts(css(".waits b")) == ["–", "–", "–"]
}

test "starting over asks first if a sign or a path would be lost" {
  set_time_limit(4m)
  tab = open_palace()
  tab.set_frame_rate(10)
  tab.click("Pause")
  tab.click("Sign")
  tap(tab, vec2(76, 52))
  wait(300ms)
  before = headcount(tab)
  for is_escaped in [true, false] {
    expect asks_to_start_over(tab) and tab.is_focused("Cancel")
    if is_escaped { tab.press("escape") } else { tab.click("Cancel") }
    wait(300ms)
    expect not tab.is_visible(css("dialog"))
    expect tab.count(css(".label-sign")) == 4 and headcount(tab) == before
  }

  expect asks_to_start_over(tab)
  agree(tab)
  expect tab.count(css(".label-sign")) == 3 and headcount(tab) == [0, 0, 0, 0]

  tap(tab, vec2(52, 35))
  wait(300ms)
  expect tab.is_visible(not_in_court)
  expect not asks_to_start_over(tab)

  tab.click("Lift")
  drag(tab, vec2(52, 54), vec2(52, 46))
  wait(300ms)
  expect asks_to_start_over(tab)
}

// No frame comes between the stroke and the press. The match has no `else`, so a new tool has to
// say here whether it makes anything to lose.
test "starting over asks after just the tools that change paths or signs, however soon" {
  set_time_limit(4m)
  tab = open_palace()
  tab.set_frame_rate(10)
  tab.click("Pause")
  tab.type("Arrivals", "10")
  tab.type("Dove speed", "10")
  tab.click("Mend the carpets")
  for tool in Tool.all {
    tab.press(tool.key)
    tap(tab, vec2(54, 55))
    is_something_to_lose = match tool {
      :path | :lift | :sign => true
      :look | :trust | :compare | :follow => false
    }

    expect asks_to_start_over(tab) == is_something_to_lose
    if is_something_to_lose { agree(tab) }
    expect tab.count(css(".label-sign")) == 3 and headcount(tab)[0] == 0
  }

  // A sign that's put up just after the press belongs to the new palace.
  tab.click("Sign")
  tab.click("Start over")
  tap(tab, vec2(76, 52))
  wait(300ms)
  expect tab.count(css(".label-sign")) == 4 and not tab.is_visible(css("dialog"))
}

test "reading the carpets shows the wear under a line, until they're mended" {
  set_time_limit(8m)
  tab = open_palace()
  in_line = List.filled_by(8, k => vec2(6 + F32(k), 28))
  tab.click("Pause")
  tab.click("Read the carpets")
  redraw(tab)
  expect in_line.all(at => habit_of(color_at(tab, at)) == :trust)

  tab.click("Mend the carpets")
  redraw(tab)
  expect in_line.all(at => color_at(tab, at).b > color_at(tab, at).r)
}

test "each shortcut acts once, however long its key is held" {
  set_time_limit(2m)
  tab = open_tab("/")
  wait(50ms)
  for command in commands {
    before = tab.screen()
    tab.key_down(command.keys)
    pressed = tab.screen()
    expect pressed != before
    for _ in 0..2 {
      tab.key_repeat(command.keys)
      expect tab.screen() == pressed
    }

    tab.key_up(command.keys)
  }
}

test "the About box opens and closes" {
  set_time_limit(2m)
  tab = open_tab("/")
  tab.click("About")
  expect tab.is_visible("Why is the short line so long?")
  tab.click("Close")
  expect not tab.is_visible("Why is the short line so long?")
}

test "the About box opens at its heading, in a window of any size" {
  set_time_limit(2m)
  tab = open_tab("/")
  for (width, height) in [(1280, 1000), (390, 600), (844, 390), (1280, 720)] {
    tab.resize(width, height)
    tab.click("About")
    expect tab.bounding_box(css(".about h2")).y > tab.bounding_box(css(".about")).y
    tab.press("escape")
  }
}
