// The inside of a wing: its parquet, its lanes and the ropes between them.
import shading { Rgb, Vec2, floor, noise, smoothstep, srgb, vec2 }
import ../rules/plan { Hall, desk_depth, lane_spacing, wing_depth }
import ./rugs { Rugs }
import ./stage { Stage, glow, gold, ink, lamplight, repeat }

const oak = srgb(0x54443c)
const velvet = srgb(0x7a3050)
const evening = srgb(0xc8c0d8)

const post_spacing: F32 = 2.25

pub fn color_at(hall: Hall, at: Vec2, rugs: Rugs, stage: Stage) -> Rgb {
  local = hall.local(at)
  across = repeat(local.x, lane_spacing)
  in_lane = stage.inside(max(across.abs() - 1, desk_depth - local.y))
  carpet = rugs.in_lane(at, hall.point(local.x - across, local.y), across, stage)
  floor_color = parquet(local, stage).mix(carpet, in_lane)

  // Each desk has a lamp.
  lamp = glow(vec2(across * 0.6, local.y - 2), 4)
  with_ropes(floor_color, local, stage) * (evening + lamplight * (0.25 + lamp * 1.7))
}

fn parquet(local: Vec2, stage: Stage) -> Rgb {
  chevron = (local.y + repeat(local.x + 1.5, lane_spacing).abs()) * 2.5
  plank = noise(vec2(floor(chevron) * 3.1, floor(local.x * 2 / lane_spacing) * 5.3))
  oak * (0.35 + plank * 0.3 - stage.line(repeat(chevron, 1) / 2.5, 0.03) * 0.2)
}

fn with_ropes(below: Rgb, local: Vec2, stage: Stage) -> Rgb {
  first_post = desk_depth + 0.25
  if local.y < desk_depth or local.y > wing_depth or local.x.abs() > 6 { return below }

  // This is measured from the nearest post. The rope sags to one side between two of them.
  post = vec2(
    repeat(local.x + lane_spacing / 2, lane_spacing),
    repeat(local.y - first_post, post_spacing),
  )
  sag = post.y.abs() * (post_spacing - post.y.abs()) * 0.13
  below
    .mix(ink, smoothstep(0.45, 0.1, (post - 0.1).length()) * 0.6)
    .mix(velvet * 0.7, stage.line(post.x - sag, 0.11))
    .mix(gold * (0.6 - post.length() * 2), stage.inside(post.length() - 0.19))
}
