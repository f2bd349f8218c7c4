// The marks that show what a touch would do, what's being watched, and which habit each gate is
// teaching.
import shading { Vec2, sin, srgb, vec2, white }
import ../rules/brush { brush_radius }
import ../rules/carpets { path_radius }
import ../rules/palace { Palace, can_stand_sign }
import ../rules/plan
import ../rules/signs { Sign }
import ../rules/traffic { waiters_per_tile }
import ../rules/visitors { Visitor, reading_distance }
import ../tools { Tool }
import ../watching { Subject }
import ./figures { Figure }
import ./marks { Mark }
import ./signposts { beacon }
import ./stage { color_of, gold, ink, lamplight }

const warning = srgb(0xff3030)

// `at` is none while the pointer isn't over the picture. `outline` is where a sign that's being
// dragged would stand. `is_on_sign` is whether a tap of the Sign tool would take one down.
pub data Cursor { tool: Tool, at: Vec2?, outline: Vec2? = none, is_on_sign: Bool = false }

pub fn add_cursor(edit all: List<Mark>, cursor: Cursor) {
  if cursor.outline is some(foot) {
    color = if can_stand_sign(foot) { white } else { warning }
    all.push(marks.round(:ring, foot, reading_distance, color, 0.4))
    return signposts.add_outline(edit all, foot, color)
  }

  at = cursor.at else return
  if cursor.tool.teaches() is some(habit) {
    all.push(marks.round(:halo, at, brush_radius * 1.5, color_of(habit), 0.2))
    all.push(marks.round(:ring, at, brush_radius, color_of(habit)))
  }

  if cursor.tool is :path | :lift { all.push(marks.round(:ring, at, path_radius, white, 0.8)) }
  foot = plan.nearest_eighth(at)
  if cursor.tool == :sign and not cursor.is_on_sign and can_stand_sign(foot) {
    all.push(marks.round(:ring, foot, reading_distance, lamplight, 0.7))
    all.push(marks.box(signposts.board_center(foot), signposts.board_half_size, gold, 0.25))
  }
}

// A gate's lanterns are in the color of its habit.
pub fn add_gates(edit all: List<Mark>, palace: Palace, seconds: F32) {
  for gate, habit in palace.lessons {
    for at in plan.lanterns(gate) {
      flicker = 0.45 + sin(seconds * 5 + at.x) * 0.05
      all.push(marks.round(:disc, at, plan.lantern_radius, ink))
      all.push(marks.round(:disc, at, 0.85, gold * 0.6))
      all.push(marks.round(:disc, at, 0.62, color_of(habit)))
      all.push(marks.round(:halo, at, 3.4, color_of(habit), flicker))
    }
  }
}

pub fn spotlight(subject: Subject, palace: Palace, blend: F32) -> List<Mark> {
  match subject {
    :sign(id) => beliefs(watching.sign_with(palace, id))
    :visitor(id) => ringed(palace.crowd.find(id) else return [], blend)
    :served(_) => []
  }
}

// A bar across each lane shows where a sign believes that its line ends.
fn beliefs(sign: Sign) -> List<Mark> {
  var all = List<Mark>()
  board = signposts.board_center(sign.at)
  all.push(Mark { shape: :halo, at: board, half_size: vec2(7.5, 4), color: beacon.with_alpha(0.8) })
  all.push(marks.box(board, signposts.board_half_size + 0.48, beacon))
  for counter, length in sign.board.lengths {
    from_desk = F32(length) / waiters_per_tile + 0.3
    if from_desk > plan.wing_depth - plan.desk_depth or not sign.board.is_complete() { continue }
    at = plan.in_lane(counter, from_desk)
    half_size = plan.hall_of(counter).inward.perpendicular().abs() * 1.0 + 0.13
    all.push(marks.box(at, half_size + 0.07, ink, 0.7))
    all.push(marks.box(at, half_size, beacon))
  }

  all
}

fn ringed(visitor: Visitor, blend: F32) -> List<Mark> {
  at = Figure(visitor, blend).at - vec2(0, 0.45)
  var all: List<Mark> = [marks.round(:ring, at, 1, white), marks.round(:halo, at, 2.2, white, 0.3)]
  if visitor.counter() is some(counter) {
    all.push(marks.round(:ring, plan.in_lane(counter, -0.7), 1.5, white))
  }

  all
}
