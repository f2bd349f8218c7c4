// Answering or closing a dialog does only what its button says.
import shading { vec2 }
import test_tabs { BrowserTab, css, role, wait }
import ./looking { tap }
import ./moving { open_on_phone, open_with_sign_tool, places }
import ./trials { run_trial }

with test_tabs

// In the window's pixels.
fn middle_of(tab: BrowserTab, target: Str) -> (F64, F64) {
  box = tab.bounding_box(target)
  (box.x + box.width / 2.0, box.y + box.height / 2.0)
}

// Presses whatever is at this pixel of the window, and lets 150 ms pass.
fn press_at(tab: BrowserTab, pixel: (F64, F64), is_by_touch: Bool = false) {
  front = [css("dialog.confirm"), css("dialog"), css("main")].first_where(
    part => tab.is_visible(part)
  ) else panic("the page is blank")
  box = tab.bounding_box(front)
  if is_by_touch {
    tab.finger_down(front, pixel.0 - box.x, pixel.1 - box.y)
    tab.finger_up()
  } else {
    tab.point_at(front, pixel.0 - box.x, pixel.1 - box.y)
    tab.pointer_down()
    tab.pointer_up()
  }

  wait(150ms)
}

test "a double click or tap on \"Bring back\" brings back the design, with no extra sign" {
  set_time_limit(15m)
  is_by_touch = each(false, true)
  tab = if is_by_touch { open_on_phone() } else { open_with_sign_tool(size: (1920, 1080)) }
  first = run_trial(tab)
  button = middle_of(tab, "Bring back trial 1")
  for _ in 0..2 { press_at(tab, button, is_by_touch: is_by_touch) }
  expect places(tab).size == 3 and not tab.is_visible(css("dialog"))
  expect run_trial(tab) == first
}

test "a double click on \"Cancel\" puts up no sign, but a click there a second later does" {
  set_time_limit(5m)
  tab = open_with_sign_tool(size: (1280, 720))
  tap(tab, vec2(76, 52))
  tab.click(role(:button, "Start over"))
  wait(300ms)
  button = middle_of(tab, "Cancel")
  for _ in 0..2 { press_at(tab, button) }
  expect tab.count(css(".label-sign")) == 4 and not tab.is_visible(css("dialog"))

  wait(850ms)
  press_at(tab, button)
  expect tab.count(css(".label-sign")) == 5
}
