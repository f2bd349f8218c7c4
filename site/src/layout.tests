// Where the panels and the controls are, in windows of many sizes.
import shading { vec2 }
import test_tabs { BoundingBox, BrowserTab, css, wait }
import ./rules/counters { counter_count, wing_count }
import ./rules/plan
import ./testing/buttons { run_button, run_trial, start_stampede }
import ./testing/input { press_along, tap }
import ./testing/looking { canvas }
import ./testing/opening { open_palace, open_paused }

with test_tabs

const panels = ".title, .ledger, .toolbar, .notice, .toast, .keyboard-aids p"

const usual_sizes = [(640, 360), (800, 390), (1040, 600), (1200, 720), (360, 640), (390, 800)]

fn holds(outer: BoundingBox, inner: BoundingBox) -> Bool {
  outer.x <= inner.x
    and inner.x + inner.width <= outer.x + outer.width
    and outer.y <= inner.y
    and inner.y + inner.height <= outer.y + outer.height
}

// Each desk with its clerk, in a canvas that isn't zoomed.
fn desks_in(picture: BoundingBox) -> List<BoundingBox> {
  tile = min(picture.width / 104.0, picture.height / 60.0)
  List.filled_by(counter_count, counter => {
    corner = plan.in_lane(counter, -1) - 1.1 - vec2(52, 30)
    BoundingBox {
      x: picture.x + picture.width / 2.0 + F64(corner.x) * tile,
      y: picture.y + picture.height / 2.0 + F64(corner.y) * tile,
      width: 2.2 * tile,
      height: 2.2 * tile,
    }
  })
}

// Resizes the window, and returns what's then wrong with the page.
fn faults_at(tab: BrowserTab, width: Int, height: Int) -> List<Text> {
  tab.resize(width, height)
  wait(40ms)
  window = BoundingBox { x: 0.0, y: 0.0, width: F64(width), height: F64(height) }
  picture = tab.bounding_box(css(canvas))
  covers = tab.bounding_boxes(css(panels))
  nameplates = tab.bounding_boxes(css(".label-wing"))
  expect nameplates.size == wing_count and holds(window, picture)

  var faults = List<Text>()
  for index, box in nameplates + desks_in(picture) {
    if holds(picture, box) and not covers.any(cover => cover.overlaps(box)) { continue }
    name = if index < wing_count {
      counters.wing_name(index)
    } else {
      counters.counter_name(index - wing_count)
    }

    faults.push("{name} is hidden at {width} by {height}")
  }

  controls = tab.bounding_boxes(css(".tools button, .sliders input"))
  if controls.size != 17 or not controls.all(box => holds(window, box)) {
    faults.push("a control is out of reach at {width} by {height}")
  }

  // No panel gets out of the way by cutting off what it says.
  for (panel, parts) in [(".title", ".title p"), (".ledger", ".ledger section")] {
    frame = tab.bounding_box(css(panel))
    if not holds(window, frame)
        or not tab.bounding_boxes(css(parts)).all(box => holds(frame, box)) {
      faults.push("{panel} is cut off at {width} by {height}")
    }
  }

  faults
}

// A press on each end of each slider sets it.
fn try_sliders(tab: BrowserTab) {
  for (label, least, most) in [("Dove speed", "1", "30"), ("Arrivals", "0", "70")] {
    box = tab.bounding_box(label)
    for (x, value) in [(box.width - 2.0, most), (2.0, least)] {
      press_along(tab, [(x, box.height / 2.0)], target: label)
      expect tab.value(label) == value
    }
  }
}

fn fill_palace(tab: BrowserTab) {
  start_stampede(tab)
  wait(70s / 4)
  tab.click("Pause")
  tab.set_frame_rate(60)
  wait(300ms)
  expect tab.has_text(css(".notice"), "The longest line")
}

test "in small windows the sliders can be set, and no desk or nameplate is covered" {
  set_time_limit(10m)
  is_full = each(false, true)
  tab = open_palace()
  if is_full { fill_palace(tab) }
  expect usual_sizes.flat_map(((width, height)) => faults_at(tab, width, height)) == []
  for (width, height) in usual_sizes {
    tab.resize(width, height)
    try_sliders(tab)
  }

  tab.resize(1200, 720)
  picture = tab.bounding_box(css(canvas))
  expect picture.width == 1200.0 and picture.height >= 654.0
}

// These include the sizes at which style.css changes the layout, where it's tightest.
const widths = [360, 480, 640, 700, 701, 800, 959, 960, 1040, 1120, 1121, 1400, 2560]
const heights = [360, 420, 480, 481, 599, 600, 640, 660, 700, 801, 1000, 1440]

test "in a window of any size, nothing that the page can show covers a desk or a nameplate" {
  set_time_limit(20m)
  tab = open_palace(has_touch_screen: each(false, true))
  fill_palace(tab)
  tab.click("Sign")
  var faults = List<Text>()
  for width in widths {
    // The Sign tool is refused three times, and the keyboard's hint comes up.
    tab.resize(1040, 600)
    wait(40ms)
    for _ in 0..3 { tap(tab, plan.fountain) }
    tab.focus(css(".tools button", text: "Look"))
    tab.press("shift+tab")
    wait(40ms)
    for height in heights.filter(height => width >= 640 or height >= 640) {
      faults.extend(faults_at(tab, width, height))
      expect tab.is_visible(css(".toast")) and tab.is_visible(css(".keyboard-aids p"))
    }
  }

  expect faults == []
}

// Scrolls through the table, and returns what's wrong with it.
fn table_faults_at(tab: BrowserTab, width: Int, height: Int) -> List<Text> {
  tab.resize(width, height)
  window = BoundingBox { x: 0.0, y: 0.0, width: F64(width), height: F64(height) }
  frame = tab.bounding_box(css(".trial-rows"))
  var faults = List<Text>(), seen = Set<Int>()
  if not (tab.bounding_boxes(css(".trials footer button")) + [frame]).all(
    box => holds(window, box)
  ) {
    faults.push("the table is cut off at {width} by {height}")
  }

  tab.scroll_by(css(".trial-rows"), 0.0, -10_000.0)
  for _ in 0..20 {
    for index, box in tab.bounding_boxes(css(".trial-rows :is(td, td button)")) {
      if box.height > 0.0 and holds(frame, box) { seen.add(index) }
    }

    if seen.size == 8 * 16 { return faults }
    tab.scroll_by(css(".trial-rows"), 0.0, frame.height / 2.0)
  }

  faults + ["only {seen.size} cells and buttons can be reached at {width} by {height}"]
}

test "all eight rows can be reached, and a running trial covers no desk or nameplate" {
  set_time_limit(20m)
  tab = open_paused(arrivals: 1, has_touch_screen: each(false, true))
  tab.resize(360, 640)
  for _ in 0..8 { _ = run_trial(tab) }

  // The table opens at its new row.
  newest = tab.bounding_box(css("#trial-8 .sketch"))
  expect holds(tab.bounding_box(css(".trial-rows")), newest)

  sizes = usual_sizes[..] + [(559, 640), (560, 640), (1139, 600), (1140, 600), (2560, 1440)]
  expect sizes.flat_map(((width, height)) => table_faults_at(tab, width, height)) == []

  tab.click("Remove trial 8")
  tab.click("Close")
  tab.set_frame_rate(60)
  tab.type("Arrivals", "42")
  tab.click(css(run_button))
  for (width, height) in usual_sizes {
    expect faults_at(tab, width, height) == [] and tab.is_visible("Cancel the trial")
  }
}
