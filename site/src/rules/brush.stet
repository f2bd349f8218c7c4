// What a stroke of a habit's brush reaches.
import shading { Vec2, vec2 }
import ./carpets { distance_to_stroke }
import ./plan { Gate }

pub const brush_radius: F32 = 3.5

pub fn covers(at: Vec2, from: Vec2, to: Vec2) -> Bool {
  distance_to_stroke(at, from, to) < brush_radius
}

// Whether the brush, anywhere along a stroke, covers some of a gate's porch or of either lantern.
// It's wider than the porch, so if it reaches that only between the stroke's ends, it covers a
// corner too.
pub fn covers_gate(gate: Gate, from: Vec2, to: Vec2) -> Bool {
  (porch, half_size) = (plan.porch(gate), plan.porch_half_size)
  corners = [vec2(-1, -1), vec2(1, -1), vec2(-1, 1), vec2(1, 1)].map(way => porch + way * half_size)
  [from, to].any(end => plan.outside_box(end, porch, half_size) < brush_radius)
    or corners.any(at => covers(at, from, to))
    or plan.lanterns(gate)
      .any(at => distance_to_stroke(at, from, to) < brush_radius + plan.lantern_radius)
}

expect brush_radius > max(plan.porch_half_size.x, plan.porch_half_size.y)
