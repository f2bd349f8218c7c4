// Answering or closing a dialog does only what its button says.
import shading { vec2 }
import test_tabs { BrowserTab, css, role, wait }
import ./testing/buttons { asks_to_start_over, await_table, rows, run_trial }
import ./testing/input { point_at, press_along, tap }
import ./testing/looking { canvas, headcount, pixel_of, places }
import ./testing/opening { open_on_phone, open_with_sign_tool }

with test_tabs

// In the window's pixels.
fn middle_of(tab: BrowserTab, target: Str) -> (F64, F64) {
  box = tab.bounding_box(target)
  (box.x + box.width / 2.0, box.y + box.height / 2.0)
}

// Presses whatever is at this pixel of the window, and lets 150 ms pass.
fn press_at(tab: BrowserTab, pixel: (F64, F64), is_by_touch: Bool = false) {
  front = [css("dialog.confirm"), css("dialog"), css("main")].first_where(
    part => tab.is_visible(part)
  ) else panic("the page is blank")
  box = tab.bounding_box(front)
  press_along(tab, [(pixel.0 - box.x, pixel.1 - box.y)], is_by_touch: is_by_touch, target: front)
  wait(150ms)
}

test "a double click or tap on \"Bring back\" brings back the design, with no extra sign" {
  set_time_limit(15m)
  is_by_touch = each(false, true)
  tab = if is_by_touch { open_on_phone() } else { open_with_sign_tool(size: (1920, 1080)) }
  first = run_trial(tab)
  button = middle_of(tab, "Bring back trial 1")
  for _ in 0..2 { press_at(tab, button, is_by_touch: is_by_touch) }
  expect places(tab).size == 3 and not tab.is_visible(css("dialog"))
  expect run_trial(tab) == first
}

test "a double click on \"Cancel\" puts up no sign, but a click there a second later does" {
  set_time_limit(20m)
  tab = open_with_sign_tool(size: (1280, 720))
  tap(tab, vec2(76, 52))
  expect asks_to_start_over(tab)
  button = middle_of(tab, "Cancel")
  for _ in 0..2 { press_at(tab, button) }
  expect tab.count(css(".label-sign")) == 4 and not tab.is_visible(css("dialog"))

  wait(850ms)
  press_at(tab, button)
  expect tab.count(css(".label-sign")) == 5
}

// ## Any button

// All that a stray press could change with the Sign tool, which always adds, removes or refuses.
fn state_of(tab: BrowserTab) -> List<Text> {
  tab.texts(css(".label-sign, .toast, .sliders b, .sum b, .hint, dialog h2, .trials td > b"))
    + ["{tab.count(css("[aria-pressed=true], progress"))}"]
}

// Whether a second press, a few pixels from the first, changes anything.
fn does_second_half_act(tab: BrowserTab, button: Str, is_by_touch: Bool) -> Bool {
  wait(1s)
  tab.focus(button)  // This scrolls it into view.
  (x, y) = middle_of(tab, button)
  press_at(tab, (x, y), is_by_touch: is_by_touch)
  wait(200ms)
  once = state_of(tab)
  press_at(tab, (x + if is_by_touch { 12.0 } else { 3.0 }, y), is_by_touch: is_by_touch)
  wait(850ms)
  state_of(tab) != once
}

fn open_table(tab: BrowserTab) {
  if not tab.is_visible(css(".trials")) { tab.click(role(:button, "Trials")) }
}

// Gives "Start over" and "Bring back" something to ask about.
fn rearrange(tab: BrowserTab) {
  if tab.is_visible(css(".trials")) { tab.press("escape") }
  tap(tab, vec2(30, 30))
  wait(150ms)
}

// In these windows the buttons lie over the palace, the toolbar, the sliders and each other.
test "the second half of a double press on any button that closes a dialog does nothing" {
  set_time_limit(20m)
  is_by_touch = each(false, true)
  tab = if is_by_touch { open_on_phone() } else { open_with_sign_tool(size: (640, 360)) }
  tab.type("Arrivals", "1")
  for _ in 0..4 { _ = run_trial(tab) }
  var leaks = List<Text>()
  for button in ["Close", "Bring back trial 1", "Bring back trial 4"] {
    open_table(tab)
    if does_second_half_act(tab, button, is_by_touch) { leaks.push(button) }
  }

  for question in ["Bring back", "Start over"] {
    rearrange(tab)
    for answer in ["Cancel", question] {
      if question == "Bring back" { open_table(tab) }
      tab.click(
        if question == "Bring back" { "Bring back trial 2" } else { role(:button, question) }
      )
      if does_second_half_act(tab, css("dialog.confirm button", text: answer), is_by_touch) {
        leaks.push("{question}? {answer}")
      }
    }
  }

  tab.click(role(:button, "About"))
  if does_second_half_act(tab, "Close", is_by_touch) { leaks.push("About") }
  expect leaks == []
}

test "a double click outside a dialog only closes it, whichever tool or control is under it" {
  set_time_limit(20m)
  tab = open_with_sign_tool()
  (x, y) = pixel_of(tab, vec2(24, 53))
  for (tool, pixel) in [
    ("4", (x, y)),
    ("2", (x, y)),
    ("1", middle_of(tab, css(".sliders input[max='30']"))),
    ("1", middle_of(tab, "Pause")),
  ] {
    tab.press(tool)
    wait(1s)
    before = state_of(tab)
    tab.point_at(css("main"), pixel.0, pixel.1)
    tab.press_in(role(:button, "Trials"), "enter")
    tab.pointer_down()
    tab.pointer_up()
    wait(150ms)

    // The second half is held, and strays.
    tab.pointer_down()
    tab.point_at(css("main"), pixel.0 + 2.0, pixel.1)
    wait(1s)
    tab.pointer_up()
    wait(300ms)
    expect state_of(tab) == before
  }

  // No path was laid, so there's nothing to ask about.
  expect not asks_to_start_over(tab) and headcount(tab)[0] == 0
}

test "a press somewhere else works straight after a dialog has closed" {
  set_time_limit(20m)
  tab = open_with_sign_tool()
  for count, is_by_touch in [false, true] {
    tab.click(role(:button, "Trials"))
    wait(1s)
    (x, y) = middle_of(tab, "Close")
    press_at(tab, (x, y), is_by_touch: is_by_touch)
    press_along(tab, [(x - if is_by_touch { 40.0 } else { 15.0 }, y)], is_by_touch: is_by_touch)
    wait(300ms)
    expect tab.count(css(".label-sign, .toast")) == 4 + count
  }
}

test "a dialog that's opened again at once can be closed at the same pixel" {
  set_time_limit(20m)
  tab = open_with_sign_tool()
  for _ in 0..2 {
    tab.click(role(:button, "Trials"))
    tab.click("Close")
    expect not tab.is_visible(css("dialog"))
  }
}

test "Enter that's held on a dialog's button doesn't go on to brush the palace" {
  set_time_limit(20m)
  tab = open_with_sign_tool()
  tab.type("Arrivals", "1")
  tab.click("Run a trial")
  point_at(tab, vec2(52, 57))
  for key in ["1", "enter", "7"] { tab.press_in(css(canvas), key) }
  await_table(tab)
  tab.focus("Close")
  tab.key_down("enter")
  expect tab.is_focused(css(canvas))
  point_at(tab, vec2(52, 57))
  tab.key_repeat("enter")
  tab.key_up("enter")

  // One that's pressed on the palace still brushes as it repeats.
  point_at(tab, vec2(30, 30))
  tab.key_down("enter")
  point_at(tab, vec2(38, 57))
  tab.key_repeat("enter")
  tab.key_up("enter")
  _ = run_trial(tab)
  expect rows(tab)[1][2] == "West follow Middle trust East follow"
}
