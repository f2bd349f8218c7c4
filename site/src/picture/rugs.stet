// The carpets, in the court and in the lanes.
import graphics { Texture }
import shading { Rgb, Vec2, noise, rgba, sin, smoothstep, srgb }
import ../rules/carpets { Carpets, farthest }
import ../rules/plan
import ./stage { Stage, gold, ink, repeat }

const pile = srgb(0x241c48)
const border = srgb(0x17112e)

// A picture with one pixel for each tile.
pub fn tile_texture(color: fn(Int) -> shading.Rgba) -> Texture {
  pixels = List.filled_by(plan.tile_count, tile => color(tile).to_bytes())
  sampler = graphics.Sampler { repeats: false, srgb: false, mipmaps: false }
  graphics.create_texture(pixels, plan.width, sampler)
}

// The GPU's copy of the carpets.
pub type Rugs { edges: Texture }

pub fn Rugs.new(carpets: Carpets) -> Rugs {
  Rugs {
    edges: tile_texture(tile => rgba(carpets.edge_distances[tile] / farthest / 2 + 0.5, 0, 0, 1)),
  }
}

pub fn Rugs.over_marble(self, marble: Rgb, at: Vec2, stage: Stage) -> Rgb {
  outside = (@edges.sample(at / plan.size).r - 0.5) * 2 * farthest
  shaded = marble.mix(ink, smoothstep(0.35, 0, outside) * 0.5)
  if outside > stage.pixel { return shaded }

  beads = stage.line(outside + 0.36, 0.12) * smoothstep(0, 0.6, sin(at.x * 9) * sin(at.y * 9))
  trim =
    stage.line(outside + 0.1, 0.1) + stage.line(outside + 0.6, 0.04) + beads * stage.detail(0.3)
  field = border.mix(plush(at, stage), stage.inside(outside + 0.6))
  shaded.mix(field.mix(gold * 0.6, trim), stage.inside(outside))
}

// `across` is measured from the middle of the lane, which is 2 wide.
pub fn Rugs.in_lane(self, at: Vec2, across: F32, stage: Stage) -> Rgb {
  plush(at, stage).mix(gold * 0.25, stage.line(across.abs() - 0.93, 0.06))
}

// Unworn carpet, with a faint diamond pattern.
fn plush(at: Vec2, stage: Stage) -> Rgb {
  diamond = repeat(at.x, 1).abs() + repeat(at.y, 1).abs()
  pattern = stage.line(diamond - 0.5, 0.08) + stage.inside(diamond - 0.14)
  pile * (0.85 + pattern * 0.5 + (noise(at * 14) - 0.5) * 0.4 * stage.detail(0.1))
}
