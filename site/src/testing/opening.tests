// The ways to open the page in a tab with a GPU, and to wait for its frames.
import test_tabs { BrowserTab, open_blank_tab, wait }
import ./input { press_times }

// Drawing in software is slow, so it's off except during `redraw`.
pub fn open_palace(has_touch_screen: Bool = false, size: (Int, Int) = (1040, 600)) -> BrowserTab {
  tab = open_blank_tab()
  tab.add_gpu()
  if has_touch_screen { tab.add_touch_screen() }
  tab.resize(size.0, size.1)
  tab.set_gpu_drawing(false)
  tab.visit("/")
  wait(50ms)
  tab
}

// The rest are paused, and run at 10 frames a second to save time.
pub fn open_paused(
  arrivals: Int = 42,
  has_touch_screen: Bool = false,
  size: (Int, Int) = (1040, 600),
) -> BrowserTab {
  tab = open_palace(has_touch_screen: has_touch_screen, size: size)
  tab.set_frame_rate(10)
  tab.click("Pause")
  tab.type("Arrivals", "{arrivals}")
  wait(300ms)
  tab
}

pub fn open_with_sign_tool(size: (Int, Int) = (1040, 600)) -> BrowserTab {
  tab = open_paused(size: size)
  tab.click("Sign")
  tab
}

// This has the Sign tool too.
pub fn open_on_phone() -> BrowserTab {
  tab = open_paused(has_touch_screen: true, size: (390, 800))
  tab.tap("Sign")
  tab
}

// No pointer is used. The cross has the Sign tool, and is at (52, 48), on the middle sign's board.
pub fn open_by_keyboard(size: (Int, Int) = (1040, 600)) -> BrowserTab {
  tab = open_palace(size: size)
  tab.set_frame_rate(10)
  for key in ["tab", "p", "4"] { tab.press(key) }
  press_times(tab, "down", 18)
  tab
}

// ## Frames

// The palace only hears of a press or a key at the next frame. At 10 frames a second, this wait is
// just long enough to be sure of one.
pub fn await_frame() { wait(110ms) }

pub fn redraw(tab: BrowserTab) {
  tab.set_gpu_drawing(true)
  wait(20ms)
  tab.set_gpu_drawing(false)
}

// The same, for a tab that runs at 10 frames a second, where `redraw` might fall between two.
pub fn draw_a_frame(tab: BrowserTab) {
  tab.set_frame_rate(60)
  wait(100ms)
  redraw(tab)
  tab.set_frame_rate(10)
}
