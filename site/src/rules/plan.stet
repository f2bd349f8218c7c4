// The palace's floor plan. Places are measured in tiles from the top left, with y running down.
import shading { Vec2, vec2 }
import ./counters { Counter, Wing, counters_per_wing }

pub const width = 104
pub const height = 60
pub const tile_count = width * height
pub const size = vec2(width, height)

// ## Tiles

pub fn tile_at(at: Vec2) -> Int {
  at.y.to_int_clamped(0, height - 1) * width + at.x.to_int_clamped(0, width - 1)
}

pub fn center_of(tile: Int) -> Vec2 { vec2(F32(tile % width) + 0.5, F32(tile / width) + 0.5) }

// Signs stand on whole eighths of a tile, which add up with no rounding. A half goes away from
// zero, so opposite offsets stay opposite.
pub fn nearest_eighth(at: Vec2) -> Vec2 {
  claim is_on_eighths(result)
  claim if 0 <= at.x <= width and 0 <= at.y <= height {
    (result.x - at.x).abs() < 0.063 and (result.y - at.y).abs() < 0.063
  }

  vec2(F32(eighths_in(at.x)) / 8, F32(eighths_in(at.y)) / 8)
}

// The limits are far outside the palace.
fn eighths_in(tiles: F32) -> Int { (tiles * 8).round().to_int_clamped(-1_000_000, 1_000_000) }

pub spec fn is_on_eighths(at: Vec2) -> Bool {
  (any x: Int { identical(at.x, F32(x) / 8) }) and any y: Int { identical(at.y, F32(y) / 8) }
}

// ## The wings

pub const wing_half_width: F32 = 8
pub const wing_depth: F32 = 17
pub const desk_depth: F32 = 3
pub const lane_spacing: F32 = 3

// A wing has a lane for each counter, which runs from its desk to the court. `back` is the middle
// of its back wall, and `inward` points from there to the court.
pub data Hall { back: Vec2, inward: Vec2 }

pub const halls: List<Hall> = [
  Hall { back: vec2(2, 47), inward: vec2(1, 0) },
  Hall { back: vec2(2, 28), inward: vec2(1, 0) },
  Hall { back: vec2(31, 2), inward: vec2(0, 1) },
  Hall { back: vec2(52, 2), inward: vec2(0, 1) },
  Hall { back: vec2(73, 2), inward: vec2(0, 1) },
  Hall { back: vec2(102, 28), inward: vec2(-1, 0) },
  Hall { back: vec2(102, 47), inward: vec2(-1, 0) },
]

// `across` is measured from the wing's middle, and runs clockwise round the palace.
pub fn Hall.point(self, across: F32, depth: F32) -> Vec2 {
  @back + @inward * depth - @inward.perpendicular() * across
}

// The reverse of `point`, with `across` as x and `depth` as y.
pub fn Hall.local(self, at: Vec2) -> Vec2 {
  vec2((@back - at).dot(@inward.perpendicular()), (at - @back).dot(@inward))
}

pub fn hall_of(counter: Counter) -> Hall { halls[counters.wing_of(counter)] }

// A point on the middle of a counter's lane, this far from the desk.
pub fn in_lane(counter: Counter, from_desk: F32) -> Vec2 {
  lane = F32(counter % counters_per_wing - counters_per_wing / 2)
  hall_of(counter).point(lane * lane_spacing, desk_depth + from_desk)
}

// A clerk can reach the front of its own lane, however it's crowded, and no part of the next.
pub fn is_at_desk(at: Vec2, counter: Counter) -> Bool { (at - in_lane(counter, 0)).length() < 2 }

// A wing's doves set off from here.
pub fn dovecote(wing: Wing) -> Vec2 { halls[wing].point(0, 0) }

pub fn is_in_lane(at: Vec2) -> Bool {
  halls.any(hall => {
    local = hall.local(at)
    from_lane = local.x - (local.x / lane_spacing).round() * lane_spacing
    local.x.abs() < wing_half_width and from_lane.abs() < 1 and desk_depth < local.y < wing_depth
  })
}

// ## The court and its gates

pub const court_center = vec2(52, 37.5)
pub const court_half_size = vec2(33, 18.5)
pub const fountain = vec2(52, 35)
pub const fountain_radius: F32 = 4.5

pub const gate_count = 3
pub type Gate = Int where 0 <= it < gate_count

pub const gate_spacing: F32 = 14
pub const porch_half_size = vec2(3, 1.5)
pub const lantern_radius: F32 = 0.95

// The middle of the porch where a gate's visitors appear.
pub fn porch(gate: Gate) -> Vec2 { vec2(court_center.x + F32(gate - 1) * gate_spacing, 57.5) }

// A gate has a lantern on each side.
pub fn lanterns(gate: Gate) -> List<Vec2> {
  [-1, 1].map(side => porch(gate) + vec2(F32(side) * (porch_half_size.x + 0.5), 0.9))
}

// How far a place is outside a rectangle, which is negative inside it.
pub fn outside_box(at: Vec2, center: Vec2, half_size: Vec2) -> F32 {
  beyond = (at - center).abs() - half_size
  beyond.max(Vec2.zero()).length() + min(max(beyond.x, beyond.y), 0)
}

pub fn is_in_court(at: Vec2) -> Bool {
  outside_box(at, court_center, court_half_size) < 0 and (at - fountain).length() > fountain_radius
}

pub fn is_in_porch(at: Vec2) -> Bool {
  for gate in 0..gate_count {
    if outside_box(at, porch(gate), porch_half_size) < 0 { return true }
  }

  false
}

// How far a place is outside the court, the porches and the wings. The walls stand there.
pub fn outside_rooms(at: Vec2) -> F32 {
  var nearest = outside_box(at, court_center, court_half_size)

  // Each room is stretched into the court, so that there's no seam where they meet.
  for gate in 0..gate_count {
    nearest = min(nearest, outside_box(at, porch(gate), porch_half_size + vec2(0, 1.5)))
  }

  for hall in halls {
    half_size = vec2(wing_half_width - 1, wing_depth / 2 + 1)
    nearest = min(nearest, outside_box(hall.local(at), vec2(0, wing_depth / 2 + 2), half_size))
  }

  nearest
}
