// Turns the pointer and the keys into strokes of the chosen tool, and into moves of the lens.
import shading { Vec2, vec2 }
import extra/gestures { Motion, Pointers }
import ./lens { Lens }
import ./picture/signposts
import ./rules/palace { can_stand_sign }
import ./rules/signs { Sign }
import ./tools { Stroke, Tool }

pub var tool = Tool.compare
pub var viewpoint = Lens {}

var pointers = Pointers.new()
var strokes: List<Stroke> = []

// This is in the page's pixels, so that it stays under the pointer when the lens moves.
var cursor: (F64, F64)? = none

// Where the pointer that's down is. An idle mouse may be somewhere else.
var held_at: (F64, F64)? = none

// A second finger or another button moves the lens, whatever the tool, until all are let go.
var is_panning = false

// All that the hand needs to know of a sign.
data Post { id: Int, at: Vec2 }

// The palace only hears of strokes at the next frame. The hand can't wait for that to know what's
// under it, so it keeps track of the signs.
var posts: List<Post> = []

// A sign that's being dragged, and the place in the palace where it was taken hold of. A grip
// that's canceled lasts until its pointer is let go, so that the rest of the drag does nothing.
data Grip { post: Post, from: Vec2, pointer: Int, is_canceled: Bool = false }

var grip: Grip? = none

// The id of the sign that the cross took along on its last step, unless it has gone on alone since.
var in_tow: Int? = none

pub fn pick_up(chosen: Tool) {
  if chosen != @tool { cancel_drag() }
  @tool = chosen
}

pub fn resize(width: F64, height: F64) { @viewpoint.resize(width, height) }

pub fn move_lens(motion: Motion) { @viewpoint.follow(motion) }

// The keys work at the cursor, or in the middle if there's none. A cross marks the place.
pub live cross =
  @viewpoint.keep_in_view(@cursor else (@viewpoint.width / 2.0, @viewpoint.height / 2.0))

// The arrows move the cross, and drag with Shift. Enter or Space taps, and + and - zoom.
pub fn press_key(event: KeyEvent) {
  if event.ctrl or event.alt or event.meta { return }
  (x, y) = @cross
  match event.key {
    "ArrowLeft" => move_cross(-1.0, 0.0, event.shift)
    "ArrowRight" => move_cross(1.0, 0.0, event.shift)
    "ArrowUp" => move_cross(0.0, -1.0, event.shift)
    "ArrowDown" => move_cross(0.0, 1.0, event.shift)
    "Enter" | " " => if not event.repeat or @tool.teaches is not none { dab(x, y) }
    else => {
      motion = gestures.key(event, @viewpoint.width, @viewpoint.height) else return
      move_lens(Motion { ..motion, x, y })
    }
  }

  event.prevent_default()
}

// At the edge of the picture the cross stops, and the lens moves in its place.
fn move_cross(across: F64, down: F64, is_drag: Bool) {
  (x, y) = @cross
  from = @viewpoint.place_at(x, y)
  towed = if is_drag { post_to_tow(from) } else { none }
  @in_tow = towed?.id
  if towed is some(post) {
    to = post.at + vec2(F32(across), F32(down)) / F32(@viewpoint.zoom.scale)
    carry(post, to)
    if not can_stand_sign(to) { return }
  }

  (wished_x, wished_y) =
    (x + across * @viewpoint.fitted_tile(), y + down * @viewpoint.fitted_tile())
  (new_x, new_y) = @viewpoint.keep_in_view((wished_x, wished_y))
  @cursor = (new_x, new_y)
  move_lens(Motion { x, y, dx: new_x - wished_x, dy: new_y - wished_y })
  if is_drag and @tool.draws() {
    @strokes.push(Stroke { tool: @tool, from, to: @viewpoint.place_at(new_x, new_y) })
  }
}

// Where the pointer is in the palace, if it's over the picture and free to use the tool there.
pub fn place() -> Vec2? {
  if @grip is not none { return none }
  (x, y) = try @cursor
  @viewpoint.place_at(x, y)
}

pub fn press(event: PointerEvent) {
  @pointers.press(event)
  @is_panning = @pointers.count() > 1 or event.button != 0

  // A finger that has only just landed may be the start of a pinch, so it doesn't brush yet.
  @held_at = if event.touch { none } else { (event.x, event.y) }
  if not event.touch { @cursor = (event.x, event.y) }

  from = @viewpoint.place_at(event.x, event.y)
  touched = if @is_panning { none } else { post_at(from) }
  @grip = touched.map(post => Grip { post, from, pointer: event.id })
}

pub fn move(event: PointerEvent) {
  @in_tow = none
  moved = @pointers.move(event)
  if not event.touch or moved is not none { @cursor = (event.x, event.y) }
  motion = moved else return
  @held_at = (motion.x, motion.y)
  if @grip is not none { return }
  if @is_panning or not @tool.draws() { return move_lens(motion) }

  from = @viewpoint.place_at(motion.x - motion.dx, motion.y - motion.dy)
  @strokes.push(Stroke { tool: @tool, from, to: @viewpoint.place_at(motion.x, motion.y) })
}

pub fn lift(event: PointerEvent) {
  is_tap = @pointers.lift(event)
  match @grip.take() {
    some(held) if held.is_canceled => {}
    some(held) if not is_tap => carry(held.post, destination(held, event.x, event.y))
    else => if is_tap and not @is_panning { dab(event.x, event.y) }
  }

  if event.touch { leave() }
}

fn dab(x: F64, y: F64) {
  at = @viewpoint.place_at(x, y)
  @strokes.push(Stroke { tool: @tool, from: at, to: at })
}

pub fn cancel(event: PointerEvent) {
  @pointers.cancel(event)
  @grip = none
  leave()
}

pub fn leave() { @cursor = none }

// The strokes since the last frame. A brush that's held still teaches whoever walks under it.
pub fn take_strokes() -> List<Stroke> {
  is_held = @pointers.count() == 1 and not @is_panning and @tool.teaches is not none
  if is_held and @grip is none and @held_at is some((x, y)) { dab(x, y) }
  replace(edit @strokes, [])
}

// ## Moving a sign

// Call this once the palace has had every stroke.
pub fn see_signs(signs: [Sign]) {
  @posts = signs.map(sign => Post { id: sign.id, at: sign.at })
  if @grip is some(held) and not @posts.has(held.post) { cancel_drag() }
}

// The sign that the tool would take hold of here.
fn post_at(at: Vec2) -> Post? {
  if @tool != :sign { return none }
  @posts[try signposts.find(@posts.map(post => post.at), at)]
}

// The cross keeps its sign, or it would swap it for any other that it passed behind.
fn post_to_tow(at: Vec2) -> Post? {
  in_front = try post_at(at)
  @posts.first_where(post => post.id == @in_tow and signposts.find([post.at], at) is not none)
    else in_front
}

// Where the sign would stand if it were let go at this pixel.
fn destination(held: Grip, x: F64, y: F64) -> Vec2 {
  held.post.at + (@viewpoint.place_at(x, y) - held.from)
}

pub fn outline() -> Vec2? {
  (held, (x, y)) = (try @grip, try @held_at)
  if held.is_canceled { none } else { destination(held, x, y) }
}

pub fn cancel_drag() {
  if edit @grip is some(held) { held.is_canceled = true }
}

// A second finger cancels a drag wherever on the page it lands.
pub fn notice_press(event: PointerEvent) {
  if @grip?.pointer != event.id { cancel_drag() }
}

// A move that will be refused is still sent, so that the person is told why.
fn carry(post: Post, to: Vec2) {
  @strokes.push(Stroke { tool: :sign, from: post.at, to, carries: post.id })
  if not can_stand_sign(to) { return }
  for edit known in @posts {
    if known.id == post.id { known.at = to }
  }
}
