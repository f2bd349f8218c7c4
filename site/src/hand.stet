// Turns the pointer and the keys into deeds of the chosen tool, and into moves of the lens.
import shading { Vec2, vec2 }
import extra/gestures { Motion, Pointers }
import ./labels
import ./lens { Lens }
import ./rules/palace { can_stand_sign }
import ./rules/plan
import ./rules/signs { Sign }
import ./spots { SignPlace, Spot, WordSizes }
import ./tools { Deed, Tool }

pub var tool = Tool.compare
pub var viewpoint = Lens {}

var pointers = Pointers.new()
var deeds: List<Deed> = []

// This is in the page's pixels, so that it stays under the pointer when the lens moves.
var cursor: (F64, F64)? = none

// Where the pointer that's down is. An idle mouse may be somewhere else.
var held_at: (F64, F64)? = none

// A second finger or another button moves the lens, whatever the tool, until all are let go.
var is_panning = false

// The palace only hears of deeds at the next frame. The hand can't wait for that to know what's
// under it, so it keeps track of the signs.
var known_signs: List<SignPlace> = []

// A press that has hold of a sign is a drag once it has been this many pixels from where it began.
// `Pointers` allows a finger more, which on a phone is nearly three tiles.
const shortest_drag = 4.0

// A press of the Look or the Sign tool. It began with the event `start`, at the place `from`, and
// on `sign` if there was a sign there. `drag_end` is its pixel now, once it has gone far enough for
// a drag. One that's canceled lasts until it's let go, so that the rest of it does nothing.
data Press {
  tool: Tool,
  start: PointerEvent,
  from: Vec2,
  words: WordSizes,
  sign: SignPlace?,
  drag_end: (F64, F64)? = none,
  is_canceled: Bool = false,
}

// The sign that it has hold of.
fn Press.grip(self) -> SignPlace? {
  if @tool == :sign { @sign } else { none }
}

fn Press.follow(edit self, event: PointerEvent) {
  if event.id != @start.id or @grip() is none { return }

  // This goes by the window, since the picture may shift under a pointer that's still.
  gone = (event.client_x - @start.client_x).hypot(event.client_y - @start.client_y)
  if gone >= shortest_drag or @drag_end is not none { @drag_end = (event.x, event.y) }
}

var pressed: Press? = none
live has_grip = @pressed?.grip() is not none

// The id of the sign that the cross took along on its last step, unless it has gone on alone since.
var in_tow: Int? = none

// A key only repeats if it went down on the picture, and not on the button of a dialog over it.
var may_repeat = false

pub fn lose_focus() { @may_repeat = false }

pub fn pick_up(chosen: Tool) {
  if chosen != @tool { cancel_drag() }
  @tool = chosen
}

pub fn resize(width: F64, height: F64) { @viewpoint.resize(width, height) }

pub fn move_lens(motion: Motion) { @viewpoint.follow(motion) }

// The keys work at the cursor, or in the middle if there's none. A cross marks the place.
pub live cross =
  @viewpoint.keep_in_view(@cursor else (@viewpoint.width / 2.0, @viewpoint.height / 2.0))

// The arrows move the cross, and drag with Shift. Enter or Space taps, and + and - zoom.
pub fn press_key(event: KeyEvent) {
  if event.ctrl or event.alt or event.meta { return }
  (x, y) = @cross
  match event.key {
    "ArrowLeft" => move_cross(-1.0, 0.0, event.shift)
    "ArrowRight" => move_cross(1.0, 0.0, event.shift)
    "ArrowUp" => move_cross(0.0, -1.0, event.shift)
    "ArrowDown" => move_cross(0.0, 1.0, event.shift)
    "Enter" | " " => if not event.repeat or (@may_repeat and @tool.teaches() is not none) {
      @may_repeat = true
      cancel_tap()
      dab(x, y)
    }
    else => {
      motion = gestures.key(event, @viewpoint.width, @viewpoint.height) else return
      move_lens(Motion { ..motion, x, y })
    }
  }

  event.prevent_default()
}

// At the edge of the picture the cross stops, and the lens moves in its place.
fn move_cross(across: F64, down: F64, is_drag: Bool) {
  (x, y) = @cross
  from = @viewpoint.place_at(x, y)
  towed = if is_drag and @tool == :sign { sign_to_tow(from) } else { none }
  @in_tow = towed?.id
  var step_pixels = @viewpoint.fitted_tile()
  if towed is some(sign) {
    step = plan.nearest_eighth(vec2(F32(across), F32(down)) / F32(@viewpoint.zoom.scale))
    cancel_tap()
    carry(sign, sign.at + step)
    if not can_stand_sign(sign.at + step) { return }

    // The cross takes the sign's step, or it would creep off the sign.
    step_pixels = F64(step.length()) * @viewpoint.tile_pixels()
  }

  (wished_x, wished_y) = (x + across * step_pixels, y + down * step_pixels)
  (new_x, new_y) = @viewpoint.keep_in_view((wished_x, wished_y))
  @cursor = (new_x, new_y)
  move_lens(Motion { x, y, dx: new_x - wished_x, dy: new_y - wished_y })
  if is_drag and @tool.paint is some(paint) {
    @deeds.push(:stroke(paint, from, @viewpoint.place_at(new_x, new_y)))
  }
}

// Where the pointer is in the palace, if it's over the picture and free to use the tool there.
pub fn place() -> Vec2? {
  if @has_grip { return none }
  (x, y) = try @cursor
  @viewpoint.place_at(x, y)
}

pub fn press(event: PointerEvent) {
  @pointers.press(event)
  @is_panning = @pointers.count() > 1 or event.button != 0

  // A finger that has only just landed may be the start of a pinch, so it doesn't brush yet.
  @held_at = if event.touch { none } else { (event.x, event.y) }
  if not event.touch { @cursor = (event.x, event.y) }

  from = @viewpoint.place_at(event.x, event.y)
  @pressed = if @is_panning or @tool.paint is not none {
    none
  } else {
    words = measure_words()
    Press {
      tool: @tool,
      start: event,
      from,
      words,
      sign: Spot { at: from, words }.sign_among(@known_signs),
    }
  }
}

pub fn move(event: PointerEvent) {
  @in_tow = none
  if edit @pressed is some(held) { held.follow(event) }
  moved = @pointers.move(event)
  if not event.touch or moved is not none { @cursor = (event.x, event.y) }
  motion = moved else return
  @held_at = (motion.x, motion.y)
  if @has_grip { return }
  if @is_panning { return move_lens(motion) }
  paint = @tool.paint else return move_lens(motion)

  from = @viewpoint.place_at(motion.x - motion.dx, motion.y - motion.dy)
  @deeds.push(:stroke(paint, from, @viewpoint.place_at(motion.x, motion.y)))
}

pub fn lift(event: PointerEvent) {
  // This pointer went down somewhere else, or as the second half of a double click.
  if @pressed is some(held) and held.start.id != event.id { return }

  is_tap = @pointers.lift(event) and not @is_panning
  if edit @pressed is some(held) { held.follow(event) }
  match @pressed.take() {
    none => if is_tap and @tool.paint is not none { dab(event.x, event.y) }
    some(held) if held.is_canceled => {}
    some(held) if held.grip() is some(sign) and held.drag_end is not none =>
      carry(sign, destination(held, sign))
    some(held) => if is_tap or held.grip() is not none {
      // A tap on a sign stays on that sign, wherever it's let go.
      to = if held.sign is none { @viewpoint.place_at(event.x, event.y) } else { held.from }
      @deeds.push(held.tool.tap(Spot { at: held.from, words: held.words }, to))
    }
  }

  if event.touch { leave() }
}

fn dab(x: F64, y: F64) {
  at = @viewpoint.place_at(x, y)
  @deeds.push(match @tool.paint {
    some(paint) => :stroke(paint, at, at)
    none => @tool.tap(Spot { at, words: measure_words() }, at)
  })
}

pub fn cancel(event: PointerEvent) {
  @pointers.cancel(event)
  @pressed = none
  leave()
}

pub fn leave() { @cursor = none }

// The deeds since the last frame. A brush that's held still teaches whoever walks under it.
pub fn take_deeds() -> List<Deed> {
  is_held = @pointers.count() == 1 and not @is_panning and @tool.teaches() is not none
  if is_held and not @has_grip and @held_at is some((x, y)) { dab(x, y) }
  replace(edit @deeds, [])
}

// ## Moving a sign

// Call this once the palace has had every deed.
pub fn see_signs(signs: [Sign]) {
  @known_signs = spots.places_of(signs)
  if @pressed?.sign is some(sign) and not @known_signs.has(sign) { cancel_drag() }
}

fn measure_words() -> WordSizes { labels.measure(@known_signs, @viewpoint) }

// Whether a tap of the Sign tool would be on a sign. One that has begun goes by where it began.
pub fn is_on_sign() -> Bool {
  if @tool != :sign { return false }
  if @pressed is some(held) { return held.sign is not none }
  place() is some(at) and Spot { at, words: measure_words() }.sign_among(@known_signs) is not none
}

// The cross keeps its sign, or it would swap it for any other that it passed behind.
fn sign_to_tow(at: Vec2) -> SignPlace? {
  spot = Spot { at, words: measure_words() }
  spot.sign_among(@known_signs.filter(sign => sign.id == @in_tow))
    else spot.sign_among(@known_signs)
}

// Where the sign would stand if it were let go now. The drag is measured in pixels and rounded by
// itself, so that the same drag backward is exactly its opposite.
fn destination(held: Press, sign: SignPlace) -> Vec2 {
  (x, y) = held.drag_end else return sign.at
  dragged = vec2(F32(x - held.start.x), F32(y - held.start.y)) / F32(@viewpoint.tile_pixels())
  lens_moved = @viewpoint.place_at(held.start.x, held.start.y) - held.from
  sign.at + plan.nearest_eighth(dragged + lens_moved)
}

pub fn outline() -> Vec2? {
  held = try @pressed
  if held.is_canceled { none } else { destination(held, try held.grip()) }
}

pub fn cancel_drag() {
  if edit @pressed is some(held) { held.is_canceled = true }
}

// A key may change which sign is at the place where a tap began.
fn cancel_tap() {
  if @pressed?.drag_end is none { cancel_drag() }
}

// A second finger cancels a drag wherever on the page it lands.
pub fn notice_press(event: PointerEvent) {
  if @pressed?.start.id != event.id { cancel_drag() }
}

// A move that will be refused is still sent, so that the person is told why.
fn carry(sign: SignPlace, to: Vec2) {
  @deeds.push(:move(sign.id, to))
  if not can_stand_sign(to) { return }
  for edit known in @known_signs {
    if known.id == sign.id { known.at = to }
  }
}
