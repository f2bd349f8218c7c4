// Which part of the palace is in view, and where in that view the pointer and the keys work.
import shading { Vec2 }
import extra/gestures { Motion }
import ../lens { Lens }

pub var viewpoint = Lens {}

// This is in the page's pixels, so that it stays under the pointer when the lens moves.
var cursor: (F64, F64)? = none

// The keys work at the cursor, or in the middle if there's none. A cross marks the place.
pub live cross =
  @viewpoint.keep_in_view(@cursor else (@viewpoint.width / 2.0, @viewpoint.height / 2.0))

pub fn resize(width: F64, height: F64) { @viewpoint.resize(width, height) }

pub fn move_lens(motion: Motion) { @viewpoint.follow(motion) }

pub fn point_at(x: F64, y: F64) { @cursor = (x, y) }

pub fn leave() { @cursor = none }

// Where the cursor is in the palace, if it's over the picture.
pub fn under_cursor() -> Vec2? {
  (x, y) = try @cursor
  @viewpoint.place_at(x, y)
}

pub fn under_cross() -> Vec2 { @viewpoint.place_at(@cross.0, @cross.1) }

// At the edge of the picture the cross stops, and the lens moves in its place.
pub fn move_cross(way: Vec2, pixels: F64) {
  (x, y) = @cross
  (wished_x, wished_y) = (x + F64(way.x) * pixels, y + F64(way.y) * pixels)
  (new_x, new_y) = @viewpoint.keep_in_view((wished_x, wished_y))
  point_at(new_x, new_y)
  move_lens(Motion { x, y, dx: new_x - wished_x, dy: new_y - wished_y })
}
