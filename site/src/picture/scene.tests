import random
import shading { vec2 }
import ../rules/palace { can_stand_sign, most_signs }
import ../spots { Spot }

// The signs are crowded into one corner of the court, so that their boards overlap in every order.
test "a tap on a board or a post finds the sign that shows there" (seed: Int) {
  var palace = Palace(1), rng = random.new(seed)
  while palace.signs.size < most_signs {
    (x, y) = rng.float32_pair()
    at = vec2(24 + x * 10, 25 + y * 5)
    if can_stand_sign(plan.nearest_eighth(at)) { palace.place_sign(at) }
  }

  stage = Stage { pixel: 0.1, seconds: 0, thread_brightness: 0 }
  drawn = raised_marks(palace, Cursor { tool: :look, at: none }, stage)
  boards = drawn.filter(mark => mark.shape == :box and mark.half_size.x > 4)
  posts = drawn.filter(mark => mark.shape == :box and mark.half_size == vec2(0.12, 1))
  expect posts.size == most_signs
  for post in posts {
    at = post.at + vec2(0, rng.float32_pair().0 * 0.6)
    if boards.any(mark => plan.outside_box(at, mark.at, mark.half_size) < 0) { continue }
    shown = posts.last_where(mark => plan.outside_box(at, mark.at, mark.half_size) < 0)
    found = Spot { at, words: Map() }.sign_among(spots.places_of(palace.signs))
      else panic("a tap on a post found no sign")
    expect found.at - vec2(0, 1) == shown?.at
  }

  for _ in 0..200 {
    (x, y) = rng.float32_pair()
    at = vec2(19 + x * 20, 20 + y * 9)
    shown =
      boards.last_where(mark => plan.outside_box(at, mark.at, mark.half_size) < 0) else continue
    found = Spot { at, words: Map() }.sign_among(spots.places_of(palace.signs))
      else panic("a tap on a board found no sign")
    expect signposts.board_center(found.at) == shown.at
  }
}
