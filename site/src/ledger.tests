import test_tabs { css }
import ./testing/opening { open_palace }
import ./world { World }

// The page's first figures are those of its head start, which a palace with the same seed has too.
test "the page gives the palace's own figures" with test_tabs {
  set_time_limit(2m)
  tab = open_palace()
  twin = World(1).palace
  (walking, served) = (twin.crowd.walkers.size, twin.crowd.served)
  waiting = twin.crowd.lines.sum(line => line.size)
  arrived = walking + waiting + served
  expect tab.texts(css(".sum b")) == [arrived, walking, waiting, served].map(n => n.with_commas())

  for habit in Habit.all {
    ticks = twin.chronicle.average_wait(habit) else panic("nobody was served")
    expect tab.texts(css("li.habit-{habit.name} b")) == ["{(ticks / 20.0).to_fixed(0)} s"]
  }

  expect tab.count(css(".tides path")) == 7
  in_patents = twin.crowd.lines[5..10].sum(line => line.size)
  expect tab.texts(css(".label-wing"))[1] == "Patents {in_patents}"
  expect tab.texts(css(".label-sign b"))
    == twin.signs.map(sign => counters.counter_name(sign.board.named))
}
