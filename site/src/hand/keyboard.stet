// The keys that work on the picture, at the cross.
import shading { Vec2, vec2 }
import extra/gestures { Motion }
import ../rules/palace { can_stand_sign }
import ../rules/plan
import ../spots { SignPlace }
import ../tools { Tool }
import ./aim
import ./outbox
import ./pointer

// The id of the sign that the cross took along on its last step, unless it has gone on alone since.
var in_tow: Int? = none

// A key only repeats if it went down on the picture, and not on the button of a dialog over it.
var may_repeat = false

pub fn lose_focus() { @may_repeat = false }

// The arrows move the cross, and drag with Shift. Enter or Space taps, and + and - zoom.
pub fn press_key(event: KeyEvent, tool: Tool) {
  if event.ctrl or event.alt or event.meta { return }
  match event.key {
    "ArrowLeft" => press_arrow(vec2(-1, 0), event.shift, tool)
    "ArrowRight" => press_arrow(vec2(1, 0), event.shift, tool)
    "ArrowUp" => press_arrow(vec2(0, -1), event.shift, tool)
    "ArrowDown" => press_arrow(vec2(0, 1), event.shift, tool)
    "Enter" | " " => if not event.repeat or (@may_repeat and tool.teaches() is not none) {
      @may_repeat = true
      pointer.cancel_unless_dragging()
      outbox.dab(tool, aim.under_cross())
    }
    else => {
      motion = gestures.key(event, aim.viewpoint.width, aim.viewpoint.height) else return
      (x, y) = aim.cross
      aim.move_lens(Motion { ..motion, x, y })
    }
  }

  event.prevent_default()
}

fn press_arrow(way: Vec2, is_drag: Bool, tool: Tool) {
  from = aim.under_cross()
  if is_drag and tool == :sign and sign_to_tow(from) is some(sign) { return tow(sign, way) }

  stop_towing()
  aim.move_cross(way, aim.viewpoint.fitted_tile())
  if is_drag and tool.paint is some(paint) { outbox.send(:stroke(paint, from, aim.under_cross())) }
}

// ## Towing a sign

// The cross keeps its sign, or it would swap it for any other that it passed behind.
fn sign_to_tow(at: Vec2) -> SignPlace? {
  spot = outbox.spot_at(at)
  spot.sign_among(outbox.known_signs.filter(sign => sign.id == @in_tow))
    else spot.sign_among(outbox.known_signs)
}

fn tow(sign: SignPlace, way: Vec2) {
  @in_tow = sign.id
  pointer.cancel_unless_dragging()
  step = plan.nearest_eighth(way / F32(aim.viewpoint.zoom.scale))
  outbox.send(:move(sign.id, sign.at + step))

  // The cross takes the sign's step, or it would creep off the sign.
  if can_stand_sign(sign.at + step) {
    aim.move_cross(way, F64(step.length()) * aim.viewpoint.tile_pixels())
  }
}

pub fn stop_towing() { @in_tow = none }
