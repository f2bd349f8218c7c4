// Working the page's buttons and dialogs, and reading the table of trials.
import test_tabs { BrowserTab, becomes_true, css, role, wait }

// ## A new palace

// Presses "Start over", and returns whether the page asks first.
pub fn asks_to_start_over(tab: BrowserTab) -> Bool {
  tab.click(role(:button, "Start over"))
  wait(300ms)
  tab.is_visible(css("dialog"))
}

pub fn agree(tab: BrowserTab, to: Str = "Start over") {
  tab.click(css("dialog.confirm button", text: to))
  wait(300ms)
}

// Returns whether the page asks first.
pub fn asks_to_bring_back(tab: BrowserTab, number: Int) -> Bool {
  if not tab.is_visible(css(".trials")) { tab.click("Trials") }
  tab.click("Bring back trial {number}")
  wait(300ms)
  tab.is_visible("Bring back this design?")
}

// Starts over with nothing but trusters, the most arrivals and the slowest doves. Four of the
// palace's seconds then pass in each of the tab's.
pub fn start_stampede(tab: BrowserTab) {
  tab.set_frame_rate(10)
  tab.click("Pause")
  tab.type("Arrivals", "70")
  tab.type("Dove speed", "1")
  tab.click("Start over")
  tab.click("Trust")
  tab.click("Teach everyone")
  tab.click("Fast forward")
}

// ## Trials

pub const run_button = ".toolbar .run button"

pub fn await_table(tab: BrowserTab) {
  expect becomes_true(20s, () => tab.is_visible(css(".trials")))
}

// Runs a trial, and returns its row's figures. The table is left open.
pub fn run_trial(tab: BrowserTab) -> List<Text> {
  if tab.is_visible(css(".trials")) { tab.click("Close") }
  tab.click(css(run_button))
  await_table(tab)
  figures_of(rows(tab).last() else panic("there's no row"))
}

// Each row's cells, apart from its buttons.
pub fn rows(tab: BrowserTab) -> List<List<Text>> {
  List.filled_by(tab.count(css(".trials tbody tr:has(button)")), k => {
    tab.texts(css(".trials tbody tr:nth-of-type({k + 1}) > :not(:has(button))"))
  })
}

// These go from the visitors to the followers' time.
pub fn figures_of(row: [Text]) -> List<Text> { row[row.size - 8..] }

pub fn titles(tab: BrowserTab) -> List<Text> { rows(tab).map(row => row[0]) }
