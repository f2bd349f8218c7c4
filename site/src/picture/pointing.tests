import math { tau }
import random
import shading { direction }
import ../rules/habits { Habit }

test "a brush on any part of a gate's porch or lanterns teaches that gate, and no other" {
  palace = Palace(1)
  var drawn = List<Mark>()
  add_gates(edit drawn, palace, 0)
  var spots = List<Vec2>()
  for disc in drawn.filter(mark => mark.shape == :disc) {
    for k in 0..12 {
      spots.push(disc.at + direction(F32(k) * tau / 12) * disc.half_size.x)
    }
  }

  spots.extend(List.filled_by(plan.tile_count, plan.center_of).filter(plan.is_in_porch))
  expect spots.size > 100
  for at in spots {
    nearest = [0, 1, 2].min_by(gate => (plan.porch(gate) - at).length())
    for habit in Habit.all {
      var brushed = copy palace
      brushed.teach(habit, at, at)
      for gate, lesson in brushed.lessons {
        expect lesson == if gate == nearest { habit } else { palace.lessons[gate] }
      }
    }
  }
}

test "a sign is put up just where its outline showed, within an eighth of the pointer" (seed: Int) {
  var rng = random.new(seed), palace = Palace(1)
  for _ in 0..5 {
    // Some of these are within an eighth of the court's western wall.
    (x, y) = rng.float32_pair()
    at = vec2(18.8 + x * x * 2, 20 + y * 30)
    var drawn = List<Mark>(), tapped = copy palace
    add_cursor(edit drawn, Cursor { tool: :sign, at })
    tapped.place_sign(at) catch _ {}
    expect tapped.places()[3..] == drawn.filter(mark => mark.shape == :ring).map(mark => mark.at)
    expect tapped.places()[3..].all(foot => (foot - at).length() < 0.125)
  }
}
