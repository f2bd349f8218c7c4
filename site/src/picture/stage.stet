// What every shader needs to know about a frame, and the shapes and colors that they share.
import shading { Rgb, Rgba, Vec2, saturate, smoothstep, srgb, vec2 }
import ../rules/habits { Habit }

pub const gold = srgb(0xd9a94e)
pub const ink = srgb(0x120d1c)
pub const paper = srgb(0xfff6e0)
pub const lamplight = srgb(0xffc478)

const coral = srgb(0xff5f56)
const turquoise = srgb(0x35e0cf)
const saffron = srgb(0xffcf3f)

// style.css has the same three colors.
pub table color_of(habit: Habit) -> Rgb {
  :trust   => coral
  :compare => turquoise
  :follow  => saffron
}

// Everything's shadow falls this way, by this much for each tile of its height.
pub const shadow_fall = vec2(0.45, 0.6)

// `pixel` is the width of a pixel, in tiles. `seconds` is the palace's time, which stops when it's
// paused. A carpet's threads are usually dimmer than coats, so that visitors stand out from them.
pub data Stage { pixel: F32, seconds: F32, thread_brightness: F32 }

// How much of a pixel a shape covers, given the distance outside its edge.
pub fn Stage.inside(self, distance: F32) -> F32 { saturate(0.5 - distance / @pixel) }

// The same for a line. One that's thinner than a pixel is drawn fainter.
pub fn Stage.line(self, distance: F32, width: F32) -> F32 {
  @inside(distance.abs() - max(width, @pixel) / 2) * saturate(width / @pixel)
}

// This fades from 1 to 0 as a pattern of this size gets too small to draw.
pub fn Stage.detail(self, size: F32) -> F32 { smoothstep(2, 5, size / @pixel) }

// The offset from the nearest multiple of `spacing`.
pub fn repeat(x: F32, spacing: F32) -> F32 { x - (x / spacing).round() * spacing }

// Paints over a premultiplied color.
pub fn over(below: Rgba, color: Rgb, coverage: F32) -> Rgba { below.mix(color.opaque(), coverage) }

// A pool of light that's 1 at its middle, and has faded to a quarter at `radius`.
pub fn glow(offset: Vec2, radius: F32) -> F32 {
  1 / (1 + offset.length_squared() / (radius * radius)).powi(2)
}
