// Turns the pointer into strokes of the chosen tool, and into moves of the lens.
import shading { Vec2 }
import extra/gestures { Motion, Pointers }
import ./lens { Lens }
import ./tools { Stroke, Tool }

pub var tool = Tool.compare
pub var viewpoint = Lens {}

var pointers = Pointers.new()
var strokes: List<Stroke> = []

// This is in the page's pixels, so that it stays under the pointer when the lens moves.
var cursor: (F64, F64)? = none

// Where the pointer that's down is. An idle mouse may be somewhere else.
var held_at: (F64, F64)? = none

// A second finger or another button moves the lens, whatever the tool, until all are let go.
var is_panning = false

pub fn pick_up(chosen: Tool) { @tool = chosen }

pub fn resize(width: F64, height: F64) { @viewpoint.resize(width, height) }

pub fn move_lens(motion: Motion) { @viewpoint.follow(motion) }

// The arrows move the lens, and + and - zoom it.
pub fn press_key(event: KeyEvent) {
  move_lens(gestures.key(event, @viewpoint.width, @viewpoint.height) else return)
  event.prevent_default()
}

// Where the pointer is in the palace, if it's over the picture.
pub fn place() -> Vec2? {
  (x, y) = try @cursor
  @viewpoint.place_at(x, y)
}

pub fn press(event: PointerEvent) {
  @pointers.press(event)
  @is_panning = @pointers.count() > 1 or event.button != 0

  // A finger that has only just landed may be the start of a pinch, so it doesn't brush yet.
  @held_at = if event.touch { none } else { (event.x, event.y) }
  if not event.touch { @cursor = (event.x, event.y) }
}

pub fn move(event: PointerEvent) {
  moved = @pointers.move(event)
  if not event.touch or moved is not none { @cursor = (event.x, event.y) }
  motion = moved else return
  @held_at = (motion.x, motion.y)
  if @is_panning or @tool is :look | :sign { return move_lens(motion) }

  from = @viewpoint.place_at(motion.x - motion.dx, motion.y - motion.dy)
  @strokes.push(Stroke { tool: @tool, from, to: @viewpoint.place_at(motion.x, motion.y) })
}

pub fn lift(event: PointerEvent) {
  if @pointers.lift(event) and not @is_panning { dab(event.x, event.y) }
  if event.touch { leave() }
}

fn dab(x: F64, y: F64) {
  at = @viewpoint.place_at(x, y)
  @strokes.push(Stroke { tool: @tool, from: at, to: at })
}

pub fn cancel(event: PointerEvent) {
  @pointers.cancel(event)
  leave()
}

pub fn leave() { @cursor = none }

// The strokes since the last frame. A brush that's held still teaches whoever walks under it.
pub fn take_strokes() -> List<Stroke> {
  is_held = @pointers.count() == 1 and not @is_panning and @tool.teaches is not none
  if is_held and @held_at is some((x, y)) { dab(x, y) }
  replace(edit @strokes, [])
}
