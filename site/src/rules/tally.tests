import random
import ./palace { Palace }
import ./visitors { Body }

// Counts a visitor who's alone in the palace. The times are in ticks.
fn add_visit(edit tally: Tally, habit: Habit, outside: Int = 0, walking: Int, in_line: Int) {
  var crowd = Crowd(), signs = Palace(1).signs, rng = random.new(1)
  tally.add_visitor(habit)
  for _ in 0..outside { tally.add_tick(crowd, [habit]) }
  crowd.admit(habit, Body { at: signs[0].at, was_at: signs[0].at })
  for _ in 0..walking { tally.add_tick(crowd, []) }
  crowd.read_signs(edit signs, edit rng)
  crowd.join_line(0, 0)
  for _ in 0..in_line { tally.add_tick(crowd, []) }
}

pub fn figures_of_three_visitors() -> Figures {
  var tally = Tally()
  add_visit(edit tally, :trust, walking: 10 * 20, in_line: 20 * 20)
  add_visit(edit tally, :trust, outside: 5 * 20, walking: 12 * 20, in_line: 31 * 20)
  add_visit(edit tally, :compare, walking: 17 * 20, in_line: 1 * 20)
  tally.figures()
}

test "time outside counts as waiting, and a habit that nobody had has no average" {
  expect figures_of_three_visitors() == Figures {
    visitors: 3,
    longest_line: 1,
    walking: 130,
    waiting: 190,
    in_all: 320,
    by_habit: [390, 180, none],
  }
}

test "each average is rounded by itself, so the parts needn't add up" {
  var tally = Tally()
  add_visit(edit tally, :follow, walking: 21, in_line: 41)
  figures = tally.figures()
  expect (figures.walking, figures.waiting, figures.in_all) == (11, 21, 31)
}

test average {
  0, 7     => 0
  99, 100  => 0
  100, 100 => 1
  299, 100 => 1
}
