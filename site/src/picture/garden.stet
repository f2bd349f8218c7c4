// The grounds round the palace, at dusk.
import shading { Rgb, Vec2, floor, fract, noise, sin, smoothstep, srgb, vec2 }
import ../rules/plan
import ./stage { Stage, glow, lamplight, repeat, shadow_fall }

const lawn = srgb(0x12292b)
const gravel = srgb(0x3c3d47)
const dark_leaves = srgb(0x0d2227)
const light_leaves = srgb(0x2b5246)

const tree_spacing: F32 = 4.2

// `clearance` is how far this place is from the palace's walls.
pub fn color_at(at: Vec2, clearance: F32, stage: Stage) -> Rgb {
  mown = 1 + 0.1 * sin((at.x + at.y) * 1.2).clamp(-0.3, 0.3) / 0.3
  grass = lawn * (mown * (0.8 + 0.4 * noise(at * 0.35)))
  pebbles = gravel * (0.8 + 0.4 * noise(at * 6) * stage.detail(0.3))
  ground = grass.mix(pebbles, stage.inside(min(clearance - 1.3, outside_drive(at))))
  lit = ground + ground * lamplight * (glow(vec2(clearance, 0), 2.5) * 1.5)
  with_tree(lit, at, stage)
}

// A drive leads up to each gate from the south.
fn outside_drive(at: Vec2) -> F32 {
  from_middle = at.x - plan.court_center.x
  beside = max(repeat(from_middle, plan.gate_spacing).abs() - 3, from_middle.abs() - 20)
  max(beside, plan.court_center.y - at.y)
}

// Each cell of a staggered grid has a tree, unless that would crowd a wall or a drive.
fn with_tree(ground: Rgb, at: Vec2, stage: Stage) -> Rgb {
  row = floor(at.y / tree_spacing)
  staggered = vec2(at.x / tree_spacing + row * 0.5, at.y / tree_spacing)
  cell = staggered.map(floor)
  offset = (staggered.map(fract) - 0.45) * tree_spacing
  trunk = at - offset
  has_room = plan.outside_rooms(trunk) > 4.4 and outside_drive(trunk) > 2
  if not has_room or noise(cell * 0.45 + 3.3) < 0.4 { return ground }

  radius = 1.05 + 0.5 * noise(cell * 7.7)
  leaves = noise(at * 2.6 + sin(stage.seconds * 0.7 + cell.x) * 0.08)
  shade = smoothstep(radius + 0.25, radius - 0.4, (offset - shadow_fall * 0.7).length())
  facing_light = smoothstep(1.6, -0.2, (offset + vec2(0.4, 0.5)).length() + leaves * 0.8 - 0.5)
  crown = stage.inside(offset.length() - radius + leaves * 0.25)
  (ground * (1 - shade * 0.55)).mix(dark_leaves.mix(light_leaves, facing_light), crown)
}
