import ./samples { board_showing }

test "a board is complete once it has heard from every wing" {
  var board = Board()
  for wing in 0..wing_count {
    expect not board.is_complete()
    board.post(Bulletin { wing, lengths: [1, 2, 3, 4, 5], counted_at: 7 })
  }

  expect board.is_complete()
}

test "a board names the shortest line, even in the busiest wing" {
  expect board_showing([(21, 2), (22, 90), (4, 3)]).named == 21
}

test "a tie goes to the quieter wing" {
  expect board_showing([(2, 0), (17, 0), (18, 5), (33, 0)]).named == 17
}

test "empty counters in one wing take turns" {
  var board = board_showing([]), named = Set<Counter>()
  for tick in 0..20 {
    board.post(Bulletin { wing: 1, lengths: [0, 0, 4, 0, 0], counted_at: tick })
    named.add(board.named)
  }

  expect named == Set.of([5, 6, 8, 9])
}

// Posts one wing's lines, and returns the name of the wing that the board then names.
fn hear(edit board: Board, wing: Wing, lengths: List<Size>) -> Text {
  board.post(Bulletin { wing, lengths, counted_at: 0 })
  counters.wing_name(counters.wing_of(board.named))
}

test "a board stays with its wing in a tie, and otherwise takes the next one clockwise" {
  (empty, one): (List<Size>, List<Size>) = ([0, 0, 0, 0, 0], [0, 1, 0, 0, 0])
  var board = Board()
  for wing in [0, 1, 2, 4, 6] { _ = hear(edit board, wing, one) }
  for wing in [3, 5] { expect hear(edit board, wing, empty) == "Titles" }
  for _ in 0..5 {
    for wing in 0..wing_count {
      expect hear(edit board, wing, if wing is 0 | 3 | 5 { empty } else { one }) == "Titles"
    }
  }

  expect hear(edit board, 3, one) == "Borders"
  expect hear(edit board, 5, one) == "Tolls"
  expect hear(edit board, 3, empty) == "Tolls"
}

test "a board leaves its wing for a shorter line, however busy that line's wing is" {
  var board = board_showing(List.filled_by(counter_count, k => (k, if k < 5 { 2 } else { 3 })))
  expect counters.wing_of(board.named) == 0
  _ = hear(edit board, 4, [9, 1, 9, 9, 9])
  expect counters.counter_name(board.named) == "Taxes 2"
}

// Lines are this short so that wings often tie.
type ShortLength = Int where 0 <= it <= 1

test "a board names the line that a walk round the wings would find" (
  news: List<(Wing, [ShortLength; 5])>,
) {
  var board = Board(), wings = List.filled(wing_count, List.filled(5, 0)), named_wing = 0
  for heard, (wing, lengths) in news {
    board.post(Bulletin { wing, lengths: lengths.map(length => Size(length)), counted_at: heard })
    wings[wing] = lengths.map(length => Int(length))

    shortest_line = wings.filter_map(lines => lines.min()).min()
    quietest = wings.filter(lines => lines.min() == shortest_line).map(lines => lines.sum()).min()
    while wings[named_wing].min() != shortest_line or wings[named_wing].sum() != quietest {
      named_wing = (named_wing + 1) % wing_count
    }

    // Every four bulletins, the line whose turn it is moves back by one.
    var line = (-((heard + 1) / 4)).floor_mod(5)
    while wings[named_wing][line] != shortest_line { line = (line + 1) % 5 }
    expect board.named == named_wing * 5 + line
  }
}
