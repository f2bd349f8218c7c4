import shading { vec2 }

// It's 30 tiles from the dovecote of wing 3, and just over 50 from that of wing 1.
fn test_sign() -> Sign { Sign(0, vec2(52, 32)) }

fn news(wing: Wing, length: Size, counted_at: Int) -> Bulletin {
  Bulletin { wing, lengths: List.filled(counters.counters_per_wing, length), counted_at }
}

test "news is posted when its dove lands, and not a beat sooner" {
  var sign = test_sign()
  sign.send_dove(news(3, 12, 0))
  sign.fly_doves(30 * beats_per_tile - 1)
  expect sign.board.lengths[15] == 0 and sign.board.counted_at[3] is none

  sign.fly_doves(1)
  expect sign.board.lengths[15] == 12 and sign.board.counted_at[3] == 0
  expect sign.doves.is_empty()
}

test "news from a far wing takes longer" {
  var sign = test_sign()
  sign.send_dove(news(1, 7, 0))
  sign.send_dove(news(3, 12, 0))
  sign.fly_doves(40 * beats_per_tile)
  expect (sign.board.lengths[5], sign.board.lengths[15]) == (0, 12)

  sign.fly_doves(11 * beats_per_tile)
  expect sign.board.lengths[5] == 7
}

test "when two doves land together, the later news stays up" {
  var sign = test_sign()
  sign.send_dove(news(3, 12, 0))
  sign.fly_doves(beats_per_tile)
  sign.send_dove(news(3, 20, 40))
  sign.fly_doves(100 * beats_per_tile)
  expect sign.board.lengths[15] == 20 and sign.board.counted_at[3] == 40
}

test "a dove has the whole way to fly to a sign that's moved farther off" {
  var sign = test_sign()
  sign.send_dove(news(3, 12, 0))
  sign.fly_doves(29 * beats_per_tile)
  sign.move_to(vec2(52, 52))
  sign.fly_doves(21 * beats_per_tile - 1)
  expect sign.board.counted_at[3] is none

  sign.fly_doves(1)
  expect sign.board.lengths[15] == 12 and sign.doves.is_empty()
}

test "when a sign is moved nearer, its doves still land in the order that they set off" {
  var sign = Sign(0, vec2(52, 52))
  sign.send_dove(news(3, 12, 0))
  sign.fly_doves(25 * beats_per_tile)
  sign.move_to(vec2(52, 22))
  expect sign.board == Board()

  sign.send_dove(news(3, 20, 40))
  sign.fly_doves(1)
  expect sign.board.lengths[15] == 12
  sign.fly_doves(20 * beats_per_tile)
  expect sign.board.lengths[15] == 20 and sign.doves.is_empty()
}
