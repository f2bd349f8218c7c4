// A sign is a board on a post. It has a bar for each line that it has heard of, and throws a
// string of lights to the counter that it names.
import shading { Rgb, Vec2, fract, saturate, srgb, vec2, white }
import ../rules/counters { Counter, counter_count }
import ../rules/plan
import ../rules/signs { Sign }
import ../rules/visitors { reading_distance }
import ./marks { Mark }
import ./stage { gold, ink, lamplight, paper }

const slate = srgb(0x14182b)
pub const beacon = srgb(0xb9c8ff)

pub const board_half_size = vec2(4.3, 1.3)
pub const frame_half_size = board_half_size + 0.24
pub const post_half_size = vec2(0.12, 1)
pub const base_radius: F32 = 0.32
const bar_spacing: F32 = 0.195
const wing_gap: F32 = 0.19
const tallest_bar: F32 = 2.1

// A line of this length or more has the tallest bar.
const longest_shown = 100

pub fn board_center(foot: Vec2) -> Vec2 { foot - vec2(0, 3.1) }

// The middle of the lower edge of a sign's words, which rest on its board.
pub fn words_base(foot: Vec2) -> Vec2 { board_center(foot) - vec2(0, board_half_size.y + 0.25) }

pub fn post_center(foot: Vec2) -> Vec2 { foot - vec2(0, post_half_size.y) }

// This is drawn under the visitors' feet.
pub fn add_to_floor(edit all: List<Mark>, sign: Sign) {
  all.push(marks.round(:halo, sign.at, reading_distance * 1.6, lamplight, 0.22))
  all.push(marks.round(:ring, sign.at, reading_distance, lamplight, 0.16))
  all.push(Mark {
    shape: :shadow,
    at: sign.at + vec2(1, 0),
    half_size: vec2(5.5, 1.3),
    color: ink.with_alpha(0.5),
  })

  if sign.board.is_complete() {
    all.push(marks.round(:halo, plan.in_lane(sign.board.named, 0.5), 3.2, beacon, 0.55))
  }
}

pub fn add_lights(edit all: List<Mark>, sign: Sign, seconds: F32) {
  if not sign.board.is_complete() { return }
  (from, to) = (board_center(sign.at), plan.in_lane(sign.board.named, 0))
  count = ((to - from).length() / 1.1).to_int_clamped(1, 200)
  for k in 0..count {
    at = from.mix(to, (F32(k) + fract(seconds * 4)) / F32(count))
    all.push(marks.round(:halo, at, 0.32, beacon, 0.7))
  }
}

pub fn add_board(edit all: List<Mark>, sign: Sign) {
  center = board_center(sign.at)
  all.push(marks.round(:disc, sign.at, base_radius, gold * 0.5))
  all.push(marks.box(post_center(sign.at), post_half_size, gold * 0.8))
  all.push(marks.box(center, frame_half_size, ink))
  all.push(marks.box(center, board_half_size + 0.15, gold))
  all.push(marks.box(center, board_half_size, slate))
  for counter, length in sign.board.lengths {
    if sign.board.counted_at[counters.wing_of(counter)] is none { continue }
    height = 0.1 + saturate(F32(length) / longest_shown) * (tallest_bar - 0.1)
    middle = bar_foot(sign.at, counter) - vec2(0, height / 2)
    all.push(marks.box(middle, vec2(bar_spacing * 0.42, height / 2), paper * 0.8))
  }

  if sign.board.is_complete() {
    above_named = bar_foot(sign.at, sign.board.named) - vec2(0, tallest_bar - 0.15)
    all.push(marks.round(:halo, above_named, 0.9, beacon))
    all.push(marks.round(:disc, above_named, 0.17, white))
  }
}

pub fn add_outline(edit all: List<Mark>, foot: Vec2, color: Rgb) {
  all.push(marks.round(:ring, foot, 0.4, color))
  all.push(marks.box(foot - vec2(0, 1), vec2(0.08, 0.6), color))
  all.push(Mark {
    shape: :frame,
    at: board_center(foot),
    half_size: frame_half_size,
    color: color.opaque(),
  })
}

pub fn bar_foot(foot: Vec2, counter: Counter) -> Vec2 {
  wing = counters.wing_of(counter)
  across =
    F32(counter - counter_count / 2) * bar_spacing + F32(wing - counters.wing_count / 2) * wing_gap
  board_center(foot) + vec2(across, board_half_size.y - 0.22)
}

// The signs' indexes, in the order that they're drawn.
pub fn back_to_front(feet: [Vec2]) -> List<Int> {
  List.filled_by(feet.size, index => index).sorted_by(index => feet[index].y)
}
