// The paths that are laid across the court's marble.
import math { tau }
import shading { Vec2, direction, saturate, vec2 }
import ./plan

pub const path_radius: F32 = 2

// No tile is counted as farther than this from a carpet's edge.
pub const farthest: F32 = 3

const ring_radius: F32 = 8.5
const ring_pieces = 24

// Each tile has its distance from the edge of the nearest carpet, which is negative on the carpet.
// That lets a slanting path be drawn with a straight border.
pub type Carpets { pub readonly edge_distances: List<F32> }

pub fn Carpets.bare() -> Carpets {
  Carpets { edge_distances: List.filled(plan.tile_count, farthest) }
}

// A ring round the fountain, with a spoke to each gate and each wing.
pub fn Carpets.star() -> Carpets {
  var carpets = Carpets.bare()
  for k in 0..ring_pieces {
    turn = tau / F32(ring_pieces)
    carpets.lay(on_ring(direction(F32(k) * turn)), on_ring(direction(F32(k + 1) * turn)))
  }

  for hall in plan.halls {
    doorstep = plan.wing_depth + 1
    carpets.lay(hall.point(-5.5, doorstep), hall.point(5.5, doorstep))
    carpets.lay_spoke(hall.point(0, doorstep + 0.5))
  }

  for gate in 0..plan.gate_count {
    inside = plan.porch(gate) - vec2(0, 9)
    carpets.lay(plan.porch(gate) + vec2(0, 3), inside)
    carpets.lay_spoke(inside)
  }

  carpets
}

fn on_ring(heading: Vec2) -> Vec2 { plan.fountain + heading * ring_radius }

fn Carpets.lay_spoke(edit self, end: Vec2) {
  @lay(on_ring((end - plan.fountain).normalize_or_zero()), end)
}

pub fn Carpets.covers(self, tile: Int) -> Bool { @edge_distances[tile] < 0 }

pub fn Carpets.lay(edit self, from: Vec2, to: Vec2) {
  for tile, edit distance in @edge_distances {
    distance = min(distance, distance_to_stroke(plan.center_of(tile), from, to) - path_radius)
  }
}

pub fn Carpets.lift(edit self, from: Vec2, to: Vec2) {
  for tile, edit distance in @edge_distances {
    distance = max(distance, path_radius - distance_to_stroke(plan.center_of(tile), from, to))
  }
}

pub fn distance_to_stroke(at: Vec2, from: Vec2, to: Vec2) -> F32 {
  along = saturate((at - from).dot(to - from) / max((to - from).length_squared(), 0.0001))
  (at - from.mix(to, along)).length()
}
