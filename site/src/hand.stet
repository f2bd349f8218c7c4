// Turns the pointer and the keys into strokes of the chosen tool, and into moves of the lens.
import shading { Vec2 }
import extra/gestures { Motion, Pointers }
import ./lens { Lens }
import ./tools { Stroke, Tool }

pub var tool = Tool.compare
pub var viewpoint = Lens {}

var pointers = Pointers.new()
var strokes: List<Stroke> = []

// This is in the page's pixels, so that it stays under the pointer when the lens moves.
var cursor: (F64, F64)? = none

// Where the pointer that's down is. An idle mouse may be somewhere else.
var held_at: (F64, F64)? = none

// A second finger or another button moves the lens, whatever the tool, until all are let go.
var is_panning = false

pub fn pick_up(chosen: Tool) { @tool = chosen }

pub fn resize(width: F64, height: F64) { @viewpoint.resize(width, height) }

pub fn move_lens(motion: Motion) { @viewpoint.follow(motion) }

// The keys work at the cursor, or in the middle if there's none. A cross marks the place.
pub live cross =
  @viewpoint.keep_in_view(@cursor else (@viewpoint.width / 2.0, @viewpoint.height / 2.0))

// The arrows move the cross, and drag with Shift. Enter or Space taps, and + and - zoom.
pub fn press_key(event: KeyEvent) {
  if event.ctrl or event.alt or event.meta { return }
  (x, y) = @cross
  match event.key {
    "ArrowLeft" => move_cross(-1.0, 0.0, event.shift)
    "ArrowRight" => move_cross(1.0, 0.0, event.shift)
    "ArrowUp" => move_cross(0.0, -1.0, event.shift)
    "ArrowDown" => move_cross(0.0, 1.0, event.shift)
    "Enter" | " " => if not event.repeat or @tool.teaches is not none { dab(x, y) }
    else => {
      motion = gestures.key(event, @viewpoint.width, @viewpoint.height) else return
      move_lens(Motion { ..motion, x, y })
    }
  }

  event.prevent_default()
}

// At the edge of the picture the cross stops, and the lens moves in its place.
fn move_cross(across: F64, down: F64, is_drag: Bool) {
  (x, y) = @cross
  from = @viewpoint.place_at(x, y)
  (wished_x, wished_y) =
    (x + across * @viewpoint.fitted_tile(), y + down * @viewpoint.fitted_tile())
  (new_x, new_y) = @viewpoint.keep_in_view((wished_x, wished_y))
  @cursor = (new_x, new_y)
  move_lens(Motion { x, y, dx: new_x - wished_x, dy: new_y - wished_y })
  if is_drag and @tool.draws() {
    @strokes.push(Stroke { tool: @tool, from, to: @viewpoint.place_at(new_x, new_y) })
  }
}

// Where the pointer is in the palace, if it's over the picture.
pub fn place() -> Vec2? {
  (x, y) = try @cursor
  @viewpoint.place_at(x, y)
}

pub fn press(event: PointerEvent) {
  @pointers.press(event)
  @is_panning = @pointers.count() > 1 or event.button != 0

  // A finger that has only just landed may be the start of a pinch, so it doesn't brush yet.
  @held_at = if event.touch { none } else { (event.x, event.y) }
  if not event.touch { @cursor = (event.x, event.y) }
}

pub fn move(event: PointerEvent) {
  moved = @pointers.move(event)
  if not event.touch or moved is not none { @cursor = (event.x, event.y) }
  motion = moved else return
  @held_at = (motion.x, motion.y)
  if @is_panning or not @tool.draws() { return move_lens(motion) }

  from = @viewpoint.place_at(motion.x - motion.dx, motion.y - motion.dy)
  @strokes.push(Stroke { tool: @tool, from, to: @viewpoint.place_at(motion.x, motion.y) })
}

pub fn lift(event: PointerEvent) {
  if @pointers.lift(event) and not @is_panning { dab(event.x, event.y) }
  if event.touch { leave() }
}

fn dab(x: F64, y: F64) {
  at = @viewpoint.place_at(x, y)
  @strokes.push(Stroke { tool: @tool, from: at, to: at })
}

pub fn cancel(event: PointerEvent) {
  @pointers.cancel(event)
  leave()
}

pub fn leave() { @cursor = none }

// The strokes since the last frame. A brush that's held still teaches whoever walks under it.
pub fn take_strokes() -> List<Stroke> {
  is_held = @pointers.count() == 1 and not @is_panning and @tool.teaches is not none
  if is_held and @held_at is some((x, y)) { dab(x, y) }
  replace(edit @strokes, [])
}
