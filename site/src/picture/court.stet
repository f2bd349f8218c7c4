// The great court: its marble, its fountain and its walls.
import math { tau }
import shading { Rgb, Vec2, cos, fract, noise, sin, smoothstep, srgb, vec2 }
import ../rules/plan
import ./stage { Stage, glow, gold, ink, lamplight, repeat, shadow_fall }

const dark_marble = srgb(0x2f4652)
const light_marble = srgb(0x3e5963)
const stone = srgb(0xc9b697)
const deep_water = srgb(0x0f4c66)
const foam = srgb(0xbfeaf0)
const dusk = srgb(0xd0d8f0)

pub fn marble(at: Vec2, stage: Stage) -> Rgb {
  // The slabs are laid corner to corner, and `grid` counts them.
  from_fountain = at - plan.fountain
  grid = vec2(from_fountain.x + from_fountain.y, from_fountain.x - from_fountain.y) / 4
  joint = min(repeat(grid.x, 1).abs(), repeat(grid.y, 1).abs()) * 2.83
  is_light = (fract(grid.x / 2) < 0.5) == (fract(grid.y / 2) < 0.5)
  slab = dark_marble.mix(
    light_marble,
    0.5 + (if is_light { 0.5 } else { -0.5 }) * stage.inside(0.03 - joint + stage.pixel / 2),
  )
  swirl = noise(at * 0.5 + grid.map(F32.floor) * 9) * 5 + noise(at * 1.9) * 1.2
  veined = slab * (0.92 + 0.25 * smoothstep(0.25, 0, sin(swirl * 2 + at.x).abs()))

  ring = repeat(from_fountain.length() - 14, 7)
  from_wall = plan.outside_box(at, plan.court_center, plan.court_half_size)
  inlay = max(stage.line(ring, 0.07), stage.line(from_wall + 1, 0.07))
  veined.mix(gold * 0.5, inlay * 0.6)
}

pub fn with_fountain(floor: Rgb, at: Vec2, stage: Stage) -> Rgb {
  offset = at - plan.fountain
  radius = offset.length()
  if radius > plan.fountain_radius + 1.5 { return floor }

  angle = offset.y.atan2(offset.x + 0.0001)
  rim = plan.fountain_radius - 0.15 + cos(angle * 8).abs() * 0.25
  ripples = sin(radius * 7 - stage.seconds * 3 + noise(offset * 1.3 + stage.seconds * 0.3) * 6)
  jets = smoothstep(0.3, 0, repeat(angle, tau / 8).abs() * radius) * smoothstep(3.2, 1.5, radius)
  spray = jets * noise(vec2(radius * 4 - stage.seconds * 7, angle * 9))
  water = (deep_water * (0.9 + ripples * 0.25) + foam * (glow(offset, 2) * 0.4)).mix(foam, spray)

  shaded = floor * (1 - 0.6 * smoothstep(0.9, 0, (offset - vec2(0.3, 0.4)).length() - rim))
  shaded
    .mix(stone * (0.55 - offset.y * 0.03), stage.inside(radius - rim))
    .mix(
      water * (0.4 + 0.6 * smoothstep(0.5, 1.2, rim - radius)),
      stage.inside(radius - rim + 0.55),
    )
    .mix(stone * 0.7, stage.inside(radius - 1))
    .mix(gold * (1.1 - radius), stage.inside(radius - 0.62 - cos(angle * 8) * 0.12))
}

// The light is warm near the wings and the gates, and cool in the middle of the court.
pub fn light(at: Vec2) -> Rgb {
  from_wall = -plan.outside_box(at, plan.court_center, plan.court_half_size)
  dusk * 0.85 + lamplight * (glow(vec2(max(from_wall, 0), 0), 7) * 0.75)
}

// `beyond` is how far this place is outside the rooms. The walls fill the first tile of that.
pub fn with_walls(ground: Rgb, at: Vec2, beyond: F32, stage: Stage) -> Rgb {
  shadow = smoothstep(1.2, 0.3, (plan.outside_rooms(at - shadow_fall * 0.7) - 0.5).abs())
  courses = max(stage.line(repeat(at.x, 2), 0.05), stage.line(repeat(at.y, 2), 0.05))
  top = stone * (0.5 + noise(at * 1.5) * 0.1 - courses * 0.1)
  wall = top.mix(stone * 0.8, stage.inside(0.3 - (beyond - 0.5).abs()))

  // The wall stops short of the south side of a porch, which is the way in.
  is_walled = stage.inside(at.y - 58.6)
  ground.mix(ink, shadow * 0.55 * is_walled).mix(wall, stage.line(beyond - 0.5, 1) * is_walled)
}
