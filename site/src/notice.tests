import shading { vec2 }
import test_tabs { BrowserTab, css, wait }
import ./rules/counters
import ./rules/palace { Palace, Settings }
import ./testing/buttons { start_stampede }
import ./testing/input { press_along, tap }
import ./testing/looking { headcount }
import ./testing/opening { open_palace }

with test_tabs

const first_sentence = "The palace is full, and the gates are holding people back."

fn count_inside(tab: BrowserTab) -> Int { headcount(tab)[1..3].sum() }

// What the notice should say, by a palace with the same seed that has reached the page's figures.
fn true_notice(tab: BrowserTab) -> Text {
  shown = headcount(tab)
  var twin = Palace(2)
  twin.settings = Settings { arrivals: 70, dove_speed: 1 }
  twin.teach_everyone(:trust)
  while (twin.crowd.arrived, twin.crowd.walkers.size, twin.crowd.served)
      != (shown[0], shown[1], shown[3]) {
    expect twin.crowd.served <= shown[3]
    twin.tick()
  }

  lengths = twin.crowd.lines.map(line => line.size)
  most = lengths.max() else panic("there are always lines")
  name = counters.counter_name(lengths.find(most) else panic("one line is the longest"))
  "{first_sentence} The longest line is {name}, with {most.with_commas()} waiting. Teach them a new habit, and they'll choose again."
}

test "a full palace says so, with its longest line, until it starts over" {
  set_time_limit(10m)
  tab = open_palace()
  start_stampede(tab)
  wait(45s / 4)
  expect not tab.has_text(css("main"), first_sentence)
  wait(45s / 4)
  expect tab.texts(css(".notice")) == [true_notice(tab)]

  // It stays up while a visitor is watched.
  tab.click("Pause")
  tab.click("Look")
  tap(tab, vec2(10, 47))
  wait(300ms)
  expect tab.has_text(css(".story"), "Visitor ")
  expect tab.texts(css(".notice")) == [true_notice(tab)]

  tab.click("Compare")
  tab.click("Teach everyone")
  wait(300ms)
  expect headcount(tab)[2] == 0 and tab.texts(css(".notice")) == [first_sentence]

  tab.click("Start over")
  wait(100ms)
  expect tab.count(css(".notice")) == 0 and headcount(tab)[0] == 0
}

test "the notice is up from 4,000 inside down to 3,800, and a tool works through it" {
  set_time_limit(10m)
  tab = open_palace()
  start_stampede(tab)
  wait(55s / 4)
  while tab.count(css(".notice")) == 0 {
    expect count_inside(tab) < 4000 and headcount(tab)[0] < 5000
    wait(100ms)
  }

  var dips = 0
  for _ in 0..20 {
    wait(100ms)
    expect tab.count(css(".notice")) == 1
    if count_inside(tab) < 4000 { dips += 1 }
  }

  expect dips > 0
  tab.click("Sign")
  box = tab.bounding_box(css(".notice"))
  press_along(tab, [(box.x + box.width / 2.0, box.y + box.height / 2.0)])
  wait(300ms)
  expect tab.count(css(".label-sign")) == 4

  tab.type("Arrivals", "0")
  while count_inside(tab) >= 3800 {
    expect tab.count(css(".notice")) == 1
    wait(100ms)
  }

  expect tab.count(css(".notice")) == 0
}
