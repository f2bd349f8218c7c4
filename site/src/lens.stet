// Which part of the palace the canvas shows.
import shading { Camera2d, Vec2, vec2 }
import extra/gestures { Motion }
import extra/zoomable/zoom { Extent, Zoom }
import ./rules/plan

pub const closest_zoom = 8.0

// `width` and `height` are the canvas's, in the page's pixels.
pub data Lens { zoom: Zoom = Zoom.new(), width: F64 = 1.0, height: F64 = 1.0 }

pub fn Lens.resize(edit self, width: F64, height: F64) {
  (@width, @height) = (max(width, 1.0), max(height, 1.0))
}

// At a zoom of 1, the whole palace just fits.
pub fn Lens.fitted_tile(self) -> F64 { min(@width / plan.width, @height / plan.height) }

pub fn Lens.tile_pixels(self) -> F64 { @fitted_tile() * @zoom.scale }

fn Lens.across(self) -> Extent { Extent.new(@width, @fitted_tile() * plan.width) }

fn Lens.down(self) -> Extent { Extent.new(@height, @fitted_tile() * plan.height) }

pub fn Lens.follow(edit self, motion: Motion) {
  @zoom.follow(motion, @across(), @down(), closest_zoom)
}

// The nearest pixel that's a little way inside the canvas.
pub fn Lens.keep_in_view(self, pixel: (F64, F64)) -> (F64, F64) {
  margin = @fitted_tile()
  (pixel.0.clamp(margin, @width - margin), pixel.1.clamp(margin, @height - margin))
}

// The place in the palace that's shown at a pixel.
pub fn Lens.place_at(self, x: F64, y: F64) -> Vec2 {
  across = zoom.point_at(x, @zoom.x, @zoom.scale, @across())
  down = zoom.point_at(y, @zoom.y, @zoom.scale, @down())
  vec2(F32(across), F32(down)) * plan.size
}

pub fn Lens.pixel_of(self, at: Vec2) -> (F64, F64) {
  x = zoom.drawn_at(F64(at.x) / plan.width, @zoom.x, @zoom.scale, @across())
  y = zoom.drawn_at(F64(at.y) / plan.height, @zoom.y, @zoom.scale, @down())
  (x, y)
}

pub fn Lens.camera(self) -> Camera2d {
  top_left = @place_at(0.0, 0.0)
  Camera2d { top_left, size: @place_at(@width, @height) - top_left }
}
