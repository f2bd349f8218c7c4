// Turns the pointer and the keys into deeds of the chosen tool, and into moves of the lens.
import shading { Vec2, vec2 }
import extra/gestures { Motion, Pointers }
import ./hand/press { Press }
import ./labels
import ./lens { Lens }
import ./rules/palace { can_stand_sign }
import ./rules/plan
import ./rules/signs { Sign }
import ./spots { SignPlace, Spot, WordSizes }
import ./tools { Deed, Tool }

pub var tool = Tool.compare
pub var viewpoint = Lens {}

var pointers = Pointers.new()
var deeds: List<Deed> = []

// This is in the page's pixels, so that it stays under the pointer when the lens moves.
var cursor: (F64, F64)? = none

// Where the pointer that's down is. An idle mouse may be somewhere else.
var held_at: (F64, F64)? = none

// A second finger or another button moves the lens, whatever the tool, until all are let go.
var is_panning = false

// The palace only hears of deeds at the next frame. The hand can't wait for that to know what's
// under it, so it keeps track of the signs.
var known_signs: List<SignPlace> = []

var pressed: Press? = none
live has_grip = @pressed?.keeps_pointer() == true

// The id of the sign that the cross took along on its last step, unless it has gone on alone since.
var in_tow: Int? = none

// A key only repeats if it went down on the picture, and not on the button of a dialog over it.
var may_repeat = false

pub fn lose_focus() { @may_repeat = false }

pub fn pick_up(chosen: Tool) {
  if chosen != @tool { cancel_drag() }
  @tool = chosen
}

pub fn resize(width: F64, height: F64) { @viewpoint.resize(width, height) }

pub fn move_lens(motion: Motion) { @viewpoint.follow(motion) }

// The keys work at the cursor, or in the middle if there's none. A cross marks the place.
pub live cross =
  @viewpoint.keep_in_view(@cursor else (@viewpoint.width / 2.0, @viewpoint.height / 2.0))

// The arrows move the cross, and drag with Shift. Enter or Space taps, and + and - zoom.
pub fn press_key(event: KeyEvent) {
  if event.ctrl or event.alt or event.meta { return }
  (x, y) = @cross
  match event.key {
    "ArrowLeft" => move_cross(-1.0, 0.0, event.shift)
    "ArrowRight" => move_cross(1.0, 0.0, event.shift)
    "ArrowUp" => move_cross(0.0, -1.0, event.shift)
    "ArrowDown" => move_cross(0.0, 1.0, event.shift)
    "Enter" | " " => if not event.repeat or (@may_repeat and @tool.teaches() is not none) {
      @may_repeat = true
      cancel_tap()
      dab(x, y)
    }
    else => {
      motion = gestures.key(event, @viewpoint.width, @viewpoint.height) else return
      move_lens(Motion { ..motion, x, y })
    }
  }

  event.prevent_default()
}

// At the edge of the picture the cross stops, and the lens moves in its place.
fn move_cross(across: F64, down: F64, is_drag: Bool) {
  (x, y) = @cross
  from = @viewpoint.place_at(x, y)
  towed = if is_drag and @tool == :sign { sign_to_tow(from) } else { none }
  @in_tow = towed?.id
  var step_pixels = @viewpoint.fitted_tile()
  if towed is some(sign) {
    step = plan.nearest_eighth(vec2(F32(across), F32(down)) / F32(@viewpoint.zoom.scale))
    cancel_tap()
    carry(sign.id, sign.at + step)
    if not can_stand_sign(sign.at + step) { return }

    // The cross takes the sign's step, or it would creep off the sign.
    step_pixels = F64(step.length()) * @viewpoint.tile_pixels()
  }

  (wished_x, wished_y) = (x + across * step_pixels, y + down * step_pixels)
  (new_x, new_y) = @viewpoint.keep_in_view((wished_x, wished_y))
  @cursor = (new_x, new_y)
  move_lens(Motion { x, y, dx: new_x - wished_x, dy: new_y - wished_y })
  if is_drag and @tool.paint is some(paint) {
    @deeds.push(:stroke(paint, from, @viewpoint.place_at(new_x, new_y)))
  }
}

// Where the pointer is in the palace, if it's over the picture and free to use the tool there.
pub fn place() -> Vec2? {
  if @has_grip { return none }
  (x, y) = try @cursor
  @viewpoint.place_at(x, y)
}

pub fn press(event: PointerEvent) {
  @pointers.press(event)
  @is_panning = @pointers.count() > 1 or event.button != 0

  // A finger that has only just landed may be the start of a pinch, so it doesn't brush yet.
  @held_at = if event.touch { none } else { (event.x, event.y) }
  if not event.touch { @cursor = (event.x, event.y) }

  from = @viewpoint.place_at(event.x, event.y)
  @pressed = if @is_panning or @tool.paint is not none {
    none
  } else {
    began = Spot { at: from, words: measure_words() }
    Press(@tool, event, began, began.sign_among(@known_signs))
  }
}

pub fn move(event: PointerEvent) {
  @in_tow = none
  if edit @pressed is some(held) { held.follow(event) }
  moved = @pointers.move(event)
  if not event.touch or moved is not none { @cursor = (event.x, event.y) }
  motion = moved else return
  @held_at = (motion.x, motion.y)
  if @has_grip { return }
  if @is_panning { return move_lens(motion) }
  paint = @tool.paint else return move_lens(motion)

  from = @viewpoint.place_at(motion.x - motion.dx, motion.y - motion.dy)
  @deeds.push(:stroke(paint, from, @viewpoint.place_at(motion.x, motion.y)))
}

pub fn lift(event: PointerEvent) {
  // This pointer went down somewhere else, or as the second half of a double click.
  if @pressed is some(held) and not held.owns(event) { return }

  is_tap = @pointers.lift(event) and not @is_panning
  if edit @pressed is some(held) { held.follow(event) }
  match @pressed.take() {
    none => if is_tap and @tool.paint is not none { dab(event.x, event.y) }
    some(held) => match held.deed(@viewpoint.place_at(event.x, event.y), is_tap, @viewpoint) {
      some(:move(id, to)) => carry(id, to)
      some(deed) => @deeds.push(deed)
      none => {}
    }
  }

  if event.touch { leave() }
}

fn dab(x: F64, y: F64) {
  at = @viewpoint.place_at(x, y)
  @deeds.push(match @tool.paint {
    some(paint) => :stroke(paint, at, at)
    none => @tool.tap(Spot { at, words: measure_words() }, at)
  })
}

pub fn cancel(event: PointerEvent) {
  @pointers.cancel(event)
  @pressed = none
  leave()
}

pub fn leave() { @cursor = none }

// The deeds since the last frame. A brush that's held still teaches whoever walks under it.
pub fn take_deeds() -> List<Deed> {
  is_held = @pointers.count() == 1 and not @is_panning and @tool.teaches() is not none
  if is_held and not @has_grip and @held_at is some((x, y)) { dab(x, y) }
  replace(edit @deeds, [])
}

// ## Moving a sign

// Call this once the palace has had every deed.
pub fn see_signs(signs: [Sign]) {
  @known_signs = spots.places_of(signs)
  if @pressed?.sign is some(sign) and not @known_signs.has(sign) { cancel_drag() }
}

fn measure_words() -> WordSizes { labels.measure(@known_signs, @viewpoint) }

// Whether a tap of the Sign tool would be on a sign. One that has begun goes by where it began.
pub fn is_on_sign() -> Bool {
  if @tool != :sign { return false }
  if @pressed is some(held) { return held.sign is not none }
  place() is some(at) and Spot { at, words: measure_words() }.sign_among(@known_signs) is not none
}

// The cross keeps its sign, or it would swap it for any other that it passed behind.
fn sign_to_tow(at: Vec2) -> SignPlace? {
  spot = Spot { at, words: measure_words() }
  spot.sign_among(@known_signs.filter(sign => sign.id == @in_tow))
    else spot.sign_among(@known_signs)
}

pub fn outline() -> Vec2? { (try @pressed).outline(@viewpoint) }

pub fn cancel_drag() {
  if edit @pressed is some(held) { held.cancel() }
}

// A key may change which sign is at the place where a tap began.
fn cancel_tap() {
  if @pressed is some(held) and not held.is_drag() { cancel_drag() }
}

// A second finger cancels a drag wherever on the page it lands.
pub fn notice_press(event: PointerEvent) {
  if @pressed is some(held) and not held.owns(event) { cancel_drag() }
}

// A move that will be refused is still sent, so that the person is told why.
fn carry(id: Int, to: Vec2) {
  @deeds.push(:move(id, to))
  if not can_stand_sign(to) { return }
  for edit known in @known_signs {
    if known.id == id { known.at = to }
  }
}
