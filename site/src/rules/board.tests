// A board that has heard from every wing. Each line is 9 long, apart from those that are listed.
pub fn board_showing(exceptions: [(Counter, Size)]) -> Board {
  var lengths: List<Size> = List.filled(counter_count, 9), board = Board()
  for (counter, length) in exceptions { lengths[counter] = length }
  for wing in 0..wing_count {
    first = counters.first_in(wing)
    board.post(Bulletin { wing, lengths: lengths[first..first + counters_per_wing], counted_at: 0 })
  }

  board
}

test "a board is complete once it has heard from every wing" {
  var board = Board()
  for wing in 0..wing_count {
    expect not board.is_complete()
    board.post(Bulletin { wing, lengths: [1, 2, 3, 4, 5], counted_at: 7 })
  }

  expect board.is_complete()
}

test "a board names the shortest line, even in the busiest wing" {
  expect board_showing([(21, 2), (22, 90), (4, 3)]).named == 21
}

test "a tie goes to the quieter wing" {
  expect board_showing([(2, 0), (17, 0), (18, 5), (33, 0)]).named == 17
}

test "empty counters in one wing take turns" {
  var board = board_showing([]), named = Set<Counter>()
  for tick in 0..20 {
    board.post(Bulletin { wing: 1, lengths: [0, 0, 4, 0, 0], counted_at: tick })
    named.add(board.named)
  }

  expect named == Set.of([5, 6, 8, 9])
}
