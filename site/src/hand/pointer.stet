// The mouse, the fingers and a pen on the picture.
import shading { Vec2 }
import extra/gestures { Pointers }
import ../tools { Tool }
import ./aim
import ./outbox
import ./press { Press }

var pointers = Pointers.new()

// Where the pointer that's down is. An idle mouse may be somewhere else.
var held_at: (F64, F64)? = none

// A second finger or another button moves the lens, whatever the tool, until all are let go.
var is_panning = false

// A tool that paints acts as it goes, so only Look and Sign have one of these.
pub var pressed: Press? = none

// Whether the pointer can use a tool or move the view.
pub live is_free = @pressed?.keeps_pointer() != true

pub fn go_down(event: PointerEvent, tool: Tool) {
  @pointers.press(event)
  @is_panning = @pointers.count() > 1 or event.button != 0

  // A finger that has only just landed may be the start of a pinch, so it doesn't brush yet.
  @held_at = if event.touch { none } else { (event.x, event.y) }
  if not event.touch { aim.point_at(event.x, event.y) }

  @pressed = if @is_panning or tool.paint is not none {
    none
  } else {
    began = outbox.spot_at(aim.viewpoint.place_at(event.x, event.y))
    Press(tool, event, began, began.sign_among(outbox.known_signs))
  }
}

pub fn move(event: PointerEvent, tool: Tool) {
  if edit @pressed is some(held) { held.follow(event) }
  moved = @pointers.move(event)
  if not event.touch or moved is not none { aim.point_at(event.x, event.y) }
  motion = moved else return
  @held_at = (motion.x, motion.y)
  if not @is_free { return }

  if not @is_panning and tool.paint is some(paint) {
    from = aim.viewpoint.place_at(motion.x - motion.dx, motion.y - motion.dy)
    outbox.send(:stroke(paint, from, aim.viewpoint.place_at(motion.x, motion.y)))
  } else {
    aim.move_lens(motion)
  }
}

pub fn go_up(event: PointerEvent, tool: Tool) {
  // This pointer went down somewhere else, or as the second half of a double click.
  if @pressed is some(held) and not held.owns(event) { return }

  is_tap = @pointers.lift(event) and not @is_panning
  at = aim.viewpoint.place_at(event.x, event.y)
  if edit @pressed is some(held) { held.follow(event) }
  match @pressed.take() {
    some(held) => if held.deed(at, is_tap, aim.viewpoint) is some(deed) { outbox.send(deed) }
    none => if is_tap and tool.paint is not none { outbox.dab(tool, at) }
  }

  if event.touch { aim.leave() }
}

// The browser has taken this pointer away, so it will never be let go.
pub fn forget(event: PointerEvent) {
  @pointers.cancel(event)
  @pressed = none
  aim.leave()
}

// Where one pointer is being held down in the palace, if it's free to use a tool there.
pub fn held_place() -> Vec2? {
  if @pointers.count() != 1 or @is_panning or not @is_free { return none }
  (x, y) = try @held_at
  aim.viewpoint.place_at(x, y)
}

// ## Canceling a press

pub fn cancel_press() {
  if edit @pressed is some(held) { held.cancel() }
}

// A key may change which sign is at the place where a tap began. A drag already has its sign.
pub fn cancel_unless_dragging() {
  if @pressed is some(held) and not held.is_drag() { cancel_press() }
}

// A second finger cancels a press wherever on the page it lands.
pub fn cancel_for_other_pointer(event: PointerEvent) {
  if @pressed is some(held) and not held.owns(event) { cancel_press() }
}
