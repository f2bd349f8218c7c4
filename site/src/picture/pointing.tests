import math { tau }
import random
import shading { direction }
import ../rules/habits { Habit }

test "a brush on any part of a gate's porch or lanterns teaches that gate, and no other" {
  palace = Palace(1)
  var drawn = List<Mark>()
  add_gates(edit drawn, palace, 0)
  var spots = List<Vec2>()
  for disc in drawn.filter(mark => mark.shape == :disc) {
    for k in 0..12 {
      spots.push(disc.at + direction(F32(k) * tau / 12) * disc.half_size.x)
    }
  }

  spots.extend(List.filled_by(plan.tile_count, plan.center_of).filter(plan.is_in_porch))
  expect spots.size > 100
  for at in spots {
    nearest = [0, 1, 2].min_by(gate => (plan.porch(gate) - at).length())
    for habit in Habit.all {
      var brushed = copy palace
      brushed.teach(habit, at, at)
      for gate, lesson in brushed.lessons {
        expect lesson == if gate == nearest { habit } else { palace.lessons[gate] }
      }
    }
  }
}

test "a sign is put up just where its outline showed, within an eighth of the pointer" (seed: Int) {
  var rng = random.new(seed), palace = Palace(1)
  for _ in 0..5 {
    // Some of these are within an eighth of the court's western wall.
    (x, y) = rng.float32_pair()
    at = vec2(18.8 + x * x * 2, 20 + y * 30)
    var drawn = List<Mark>(), tapped = copy palace
    add_cursor(edit drawn, Cursor { tool: :sign, at })
    tapped.place_sign(at) catch _ {}
    expect tapped.places()[3..] == drawn.filter(mark => mark.shape == :ring).map(mark => mark.at)
    expect tapped.places()[3..].all(foot => (foot - at).length() < 0.125)
  }
}

// This goes by the ring and the lanterns as they're drawn, and slides the ring along in small
// steps.
test "a stroke teaches just the gates that its ring covers some of" (seed: Int) {
  var rng = random.new(seed), drawn = List<Mark>()
  palace = Palace(1)
  add_gates(edit drawn, palace, 0)
  add_cursor(edit drawn, Cursor { tool: :follow, at: vec2(0, 0) })
  ring = drawn.first_where(mark => mark.shape == :ring) else panic("a brush has a ring")
  discs = drawn.filter(mark => mark.shape == :disc)

  // A click, a short stroke, and one that may pass right through a gate.
  for longest in [0, 4, 30] {
    ((x, y), (turn, length)) = (rng.float32_pair(), rng.float32_pair())
    from = vec2(27 + x * 50, 49 + y * 17)
    to = from + direction(turn * tau) * length * F32(longest)
    var brushed = copy palace
    brushed.teach_everyone(:trust)
    brushed.teach(:follow, from, to)
    for gate, lesson in brushed.lessons {
      lanterns = discs.filter(disc => (disc.at - plan.porch(gate)).length() < 7)
      var gap: F32 = 100
      for step in 0..=longest * 20 {
        at = from.mix(to, F32(step) / F32(max(longest * 20, 1)))
        gap = min(gap, plan.outside_box(at, plan.porch(gate), plan.porch_half_size))
        for disc in lanterns { gap = min(gap, (at - disc.at).length() - disc.half_size.x) }
      }

      if (gap - ring.half_size.x).abs() > 0.01 {
        expect (lesson == :follow) == (gap < ring.half_size.x)
      }
    }
  }
}
