import test_tabs { BrowserTab, css, wait }
import ./looking { open_palace }

with test_tabs

const first_sentence = "The palace is full, and the gates are holding people back."

// Opens an empty palace of trusters, with the most arrivals and the slowest doves. Four of its
// seconds pass in each of the tab's.
fn open_stampede() -> BrowserTab {
  tab = open_palace()
  tab.set_frame_rate(10)
  tab.click("Pause")
  tab.type("Arrivals", "70")
  tab.type("Dove speed", "1")
  tab.click("Start over")
  tab.click("Trust")
  tab.click("Teach everyone")
  tab.click("Fast forward")
  tab
}

test "a full palace says so" {
  set_time_limit(10m)
  tab = open_stampede()
  wait(45s / 4)
  expect not tab.has_text(css("main"), first_sentence)
  wait(45s / 4)
  expect tab.has_text(css("main"), first_sentence)
}
