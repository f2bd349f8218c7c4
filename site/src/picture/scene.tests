import random
import shading { vec2 }
import ../rules/palace { can_stand_sign, most_signs }

// The signs are crowded into one corner of the court, so that their boards overlap in every order.
test "a tap on a board finds the sign whose board shows there" (seed: Int) {
  var palace = Palace(1), rng = random.new(seed)
  while palace.signs.size < most_signs {
    (x, y) = rng.float32_pair()
    at = vec2(24 + x * 10, 25 + y * 5)
    if can_stand_sign(plan.nearest_eighth(at)) { palace.place_sign(at) }
  }

  stage = Stage { pixel: 0.1, seconds: 0, thread_brightness: 0 }
  boards = raised_marks(palace, Cursor { tool: :look, at: none }, stage)
    .filter(mark => mark.shape == :box and mark.half_size.x > 4)

  for _ in 0..200 {
    (x, y) = rng.float32_pair()
    at = vec2(19 + x * 20, 20 + y * 9)
    shown =
      boards.last_where(mark => plan.outside_box(at, mark.at, mark.half_size) < 0) else continue
    found = signposts.find(palace.places(), at) else panic("a tap on a board found no sign")
    expect signposts.board_center(palace.signs[found].at) == shown.at
  }
}
