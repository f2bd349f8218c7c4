// The tool that's in hand, and what passes between the hand and the palace at each frame. The
// pointer and the keys are in hand/.
import ./hand/aim
import ./hand/outbox
import ./hand/pointer
import ./picture/pointing { Cursor }
import ./rules/signs { Sign }
import ./tools { Deed, Tool }

pub var tool = Tool.compare

pub fn pick_up(chosen: Tool) {
  if chosen != @tool { pointer.cancel_press() }
  @tool = chosen
}

// The deeds since the last frame. A brush that's held still teaches whoever walks under it.
pub fn take_deeds() -> List<Deed> {
  if @tool.teaches() is not none and pointer.held_place() is some(at) { outbox.dab(@tool, at) }
  outbox.take_deeds()
}

// Call this once the palace has had every deed. A press is canceled if its sign has moved or gone.
pub fn see_signs(signs: [Sign]) {
  outbox.see_signs(signs)
  if pointer.pressed?.sign is some(sign) and not outbox.known_signs.has(sign) {
    pointer.cancel_press()
  }
}

// What the picture shows of the hand.
pub fn cursor() -> Cursor {
  Cursor {
    tool: @tool,
    at: if pointer.is_free { aim.under_cursor() } else { none },
    outline: pointer.pressed?.outline(aim.viewpoint),
    is_on_sign: @tool == :sign and is_on_sign(),
  }
}

// A press that has begun goes by where it began.
fn is_on_sign() -> Bool {
  if pointer.pressed is some(held) { return held.sign is not none }
  aim.under_cursor() is some(at) and outbox.spot_at(at).sign_among(outbox.known_signs) is not none
}
