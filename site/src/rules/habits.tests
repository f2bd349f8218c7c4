import ./samples { board_showing }

const any_pair = Pair { first: 0, second: 1 }

test "a truster takes the counter that the sign names" {
  expect choose(:trust, board_showing([(12, 3)]), any_pair)
    == Choice { picked: Reading { counter: 12, length: 3 }, reason: :was_named }
}

test "a comparer takes the shorter of its two, though the sign names another" {
  board = board_showing([(12, 0), (4, 30), (20, 6)])
  expected = Choice {
    picked: Reading { counter: 20, length: 6 },
    reason: :beat(Reading { counter: 4, length: 30 }),
  }

  expect choose(:compare, board, Pair { first: 4, second: 20 }) == expected
  expect choose(:compare, board, Pair { first: 20, second: 4 }) == expected
}

test "a follower goes after the person ahead, until the procession is too long" {
  var board = board_showing([(12, 0), (4, 30)])
  expect choose(:follow, board, any_pair).picked.counter == 12

  board.see_off(4, false)
  for _ in 0..40 {
    expect choose(:follow, board, any_pair).picked.counter == 4
    board.see_off(4, true)
  }

  expect choose(:follow, board, any_pair).picked.counter == 12
}

test "every two counters are drawn together sooner or later" {
  var rng = random.new(1), pairs = Set<Pair>()
  for _ in 0..20_000 { pairs.add(Pair.draw(edit rng)) }
  expect pairs.size == 35 * 34
}

test "every counter is drawn about as often, in either place of a pair" {
  var rng = random.new(1)
  var firsts = List.filled(counter_count, 0), seconds = List.filled(counter_count, 0)
  for _ in 0..counter_count * 400 {
    pair = Pair.draw(edit rng)
    firsts[pair.first] += 1
    seconds[pair.second] += 1
  }

  expect (firsts + seconds).all(count => 320 < count < 480)
}
