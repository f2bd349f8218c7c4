// Plain shapes, from which the signs, the gates and the pointer's marks are put together.
import shading { Quad, Rgb, Rgba, Vec2, smoothstep, vec2 }
import ../rules/plan { outside_box }
import ./stage { Stage }

// A halo adds light, and a shadow has a soft edge.
pub type Shape = box | frame | disc | ring | halo | shadow

pub data Mark { shape: Shape, at: Vec2, half_size: Vec2, color: Rgba }

pub fn box(at: Vec2, half_size: Vec2, color: Rgb, opacity: F32 = 1) -> Mark {
  Mark { shape: :box, at, half_size, color: color.with_alpha(opacity) }
}

pub fn round(shape: Shape, at: Vec2, radius: F32, color: Rgb, opacity: F32 = 1) -> Mark {
  Mark { shape, at, half_size: vec2(radius, radius), color: color.with_alpha(opacity) }
}

pub fn Mark.quad(self, stage: Stage) -> Quad {
  Quad.rectangle(@at, (@half_size + stage.pixel * 2) * 2, 0)
}

// The color is premultiplied.
pub fn Mark.color_at(self, at: Vec2, stage: Stage) -> Rgba {
  full = @color.rgb().opaque() * @color.a
  from_edge = (at - @at).length() - @half_size.x
  nearness = smoothstep(1, 0, ((at - @at) / @half_size).length())
  match @shape {
    :box => full * stage.inside(outside_box(at, @at, @half_size))
    :frame => full * stage.line(outside_box(at, @at, @half_size), stage.pixel * 2)
    :disc => full * stage.inside(from_edge)
    :ring => full * stage.line(from_edge, stage.pixel * 2)
    :halo => full.rgb().with_alpha(0) * (nearness * nearness)
    :shadow => full * nearness
  }
}
