// One press of the Look or the Sign tool, from when it goes down until it's let go.
import shading { Vec2, vec2 }
import ../lens { Lens }
import ../rules/plan
import ../spots { SignPlace, Spot }
import ../tools { Deed, Tool }

// A press that has hold of a sign is a drag once it has been this many pixels from where it began.
// `Pointers` allows a finger more, which on a phone is nearly three tiles.
const shortest_drag = 4.0

// A press that's canceled lasts until it's let go, so that it doesn't end in a tap.
type State =
  | tapping  // It has hold of nothing, and moves the view if it goes far.
  | holding(SignPlace)  // It's still a tap.
  | dragging(sign: SignPlace, x: F64, y: F64)  // The pointer is at this pixel.
  | canceled_tap  // It may still move the view.
  | canceled_hold  // The rest of it does nothing at all.

// It went down with the event `start`, at the spot `began`, and on `sign` if one was showing there.
pub type Press {
  tool: Tool,
  start: PointerEvent,
  began: Spot,
  pub readonly sign: SignPlace?,
  state: State,
}

pub fn Press.new(tool: Tool, start: PointerEvent, began: Spot, sign: SignPlace?) -> Press {
  state = if tool == :sign and sign is some(held) { State.holding(held) } else { State.tapping }
  Press { tool, start, began, sign, state }
}

// Whether this event is of the same pointer.
pub fn Press.owns(self, event: PointerEvent) -> Bool { event.id == @start.id }

// While it does, the pointer can't move the view or use any tool.
pub fn Press.keeps_pointer(self) -> Bool { @state is not :tapping | :canceled_tap }

pub fn Press.is_drag(self) -> Bool { @state is :dragging(_, _, _) }

pub fn Press.follow(edit self, event: PointerEvent) {
  if not @owns(event) { return }

  // This goes by the window, since the picture may shift under a pointer that's still.
  gone = (event.client_x - @start.client_x).hypot(event.client_y - @start.client_y)
  @state = match @state {
    :holding(sign) if gone >= shortest_drag => :dragging(sign, event.x, event.y)
    :dragging(sign, _, _) => :dragging(sign, event.x, event.y)
    unchanged => unchanged
  }
}

pub fn Press.cancel(edit self) {
  @state = if @keeps_pointer() { :canceled_hold } else { :canceled_tap }
}

// Where the sign that it has hold of would stand, if it were let go now.
pub fn Press.outline(self, lens: Lens) -> Vec2? {
  match @state {
    :holding(sign) => sign.at
    :dragging(sign, x, y) => sign.at + @dragged_to(x, y, lens)
    :tapping | :canceled_tap | :canceled_hold => none
  }
}

// What it does if it's let go at the place `at`. `is_tap` is whether `Pointers` takes it for one.
pub fn Press.deed(self, at: Vec2, is_tap: Bool, lens: Lens) -> Deed? {
  match @state {
    :dragging(sign, x, y) => :move(sign.id, sign.at + @dragged_to(x, y, lens))
    :tapping if not is_tap => none
    :tapping if @sign is none => @tool.tap(@began, at)
    :tapping | :holding(_) => @tool.tap(@began, @began.at)  // A tap on a sign doesn't slide.
    :canceled_tap | :canceled_hold => none
  }
}

// How many tiles a drag to this pixel has gone. It's measured in pixels and rounded by itself, so
// that the same drag backward is exactly its opposite.
fn Press.dragged_to(self, x: F64, y: F64, lens: Lens) -> Vec2 {
  dragged = vec2(F32(x - @start.x), F32(y - @start.y)) / F32(lens.tile_pixels())
  lens_moved = lens.place_at(@start.x, @start.y) - @began.at
  plan.nearest_eighth(dragged + lens_moved)
}
