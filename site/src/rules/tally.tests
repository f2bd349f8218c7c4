import ./samples { add_visit, figures_of_three_visitors }

test "time outside counts as waiting, and a habit that nobody had has no average" {
  expect figures_of_three_visitors() == Figures {
    visitors: 3,
    longest_line: 1,
    walking: 130,
    waiting: 190,
    in_all: 320,
    by_habit: [390, 180, none],
  }
}

test "each average is rounded by itself, so the parts needn't add up" {
  var tally = Tally()
  add_visit(edit tally, :follow, walking: 21, in_line: 41)
  figures = tally.figures()
  expect (figures.walking, figures.waiting, figures.in_all) == (11, 21, 31)
}

test average {
  0, 7     => 0
  99, 100  => 0
  100, 100 => 1
  299, 100 => 1
}
