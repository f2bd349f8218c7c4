// The carpets, in the court and in the lanes. Where a habit has waited, the pile wears through to
// threads of its color, and the longer it has waited the thicker they are. Where it has only
// walked, it leaves a faint stain.
import graphics { Sampler, Texture }
import shading { Rgb, Rgba, Vec2, noise, rgb, rgba, sin, smoothstep, sqrt, srgb }
import ../rules/carpets { Carpets, farthest }
import ../rules/habits { Habit }
import ../rules/plan
import ../rules/wear { Wear }
import ./stage { Stage, color_of, gold, ink, repeat }

const pile = srgb(0x241c48)
const border = srgb(0x17112e)

// Wear is drawn in proportion to the most worn tile, once that has had this many ticks.
const threadbare = 3000

// The GPU's copy of the carpets, with a pixel for each tile. In `walked` and `waited`, the three
// habits are red, green and blue.
pub type Rugs { edges: Texture, walked: Texture, waited: Texture }

pub fn Rugs.new(carpets: Carpets, wear: Wear) -> Rugs {
  (trust, compare, follow) = (wear.of(:trust), wear.of(:compare), wear.of(:follow))
  Rugs {
    edges: tile_texture(tile => rgba(carpets.edge_distances[tile] / farthest / 2 + 0.5, 0, 0, 1)),
    walked: wear_texture(trust.walked, compare.walked, follow.walked),
    waited: wear_texture(trust.waited, compare.waited, follow.waited),
  }
}

fn wear_texture(red: [Int], green: [Int], blue: [Int]) -> Texture {
  most = F32(max(max(red.max() else 0, green.max() else 0), max(blue.max() else 0, threadbare)))
  tile_texture(
    tile => (rgb(F32(red[tile]), F32(green[tile]), F32(blue[tile])) / most).map(sqrt).opaque()
  )
}

fn tile_texture(color: fn(Int) -> Rgba) -> Texture {
  pixels = List.filled_by(plan.tile_count, tile => color(tile).to_bytes())
  graphics.create_texture(pixels, plan.width, Sampler {
    repeats: false,
    srgb: false,
    mipmaps: false,
  })
}

pub fn Rugs.over_marble(self, marble: Rgb, at: Vec2, stage: Stage) -> Rgb {
  outside = (@edges.sample(at / plan.size).r - 0.5) * 2 * farthest
  shaded = (marble + @stain(at) * 0.5).mix(ink, smoothstep(0.35, 0, outside) * 0.5)
  if outside > stage.pixel { return shaded }

  beads = stage.line(outside + 0.36, 0.12) * smoothstep(0, 0.6, sin(at.x * 9) * sin(at.y * 9))
  trim =
    stage.line(outside + 0.1, 0.1) + stage.line(outside + 0.6, 0.04) + beads * stage.detail(0.3)
  field = border.mix(@tartan(at, stage), stage.inside(outside + 0.6))
  shaded.mix(field.mix(gold * 0.6, trim), stage.inside(outside))
}

// In the court, each habit's threads run their own way, so a much used carpet turns to tartan.
fn Rugs.tartan(self, at: Vec2, stage: Stage) -> Rgb {
  widths = @waited.sample(at / plan.size).rgb() * 0.42
  var color = plush(at, stage) + @stain(at)
  color = with_thread(color, :trust, repeat(at.x + at.y, 1.5) * 0.7, widths.r, at, stage)
  color = with_thread(color, :follow, repeat(at.x - at.y, 1.5) * 0.7, widths.b, at, stage)
  with_thread(color, :compare, repeat(at.y + 0.375, 1.5), widths.g, at, stage)
}

// A lane has a stripe for each habit, which shows how far from the desk that habit has waited.
// `middle` is the nearest point on the middle of the lane, and `across` is the distance from it.
pub fn Rugs.in_lane(self, at: Vec2, middle: Vec2, across: F32, stage: Stage) -> Rgb {
  widths = @waited.sample(middle / plan.size).rgb() * 0.62
  var color = plush(at, stage).mix(gold * 0.25, stage.line(across.abs() - 0.95, 0.06))
  color = with_thread(color, :compare, across + 0.6, widths.g, at, stage)
  color = with_thread(color, :trust, across, widths.r, at, stage)
  with_thread(color, :follow, across - 0.6, widths.b, at, stage)
}

fn with_thread(below: Rgb, habit: Habit, distance: F32, width: F32, at: Vec2, stage: Stage) -> Rgb {
  stitches = 1 + sin(at.x * 24) * sin(at.y * 24) * 0.45 * stage.detail(0.13)
  below.mix(color_of(habit) * (stage.thread_brightness * stitches), stage.line(distance, width))
}

fn Rugs.stain(self, at: Vec2) -> Rgb {
  walked = @walked.sample(at / plan.size)
  (color_of(:trust) * walked.r + color_of(:compare) * walked.g + color_of(:follow) * walked.b)
    * 0.055
}

// Unworn carpet, with a faint diamond pattern.
fn plush(at: Vec2, stage: Stage) -> Rgb {
  diamond = repeat(at.x, 1).abs() + repeat(at.y, 1).abs()
  pattern = stage.line(diamond - 0.5, 0.08) + stage.inside(diamond - 0.14)
  pile * (0.85 + pattern * 0.5 + (noise(at * 14) - 0.5) * 0.4 * stage.detail(0.1))
}
