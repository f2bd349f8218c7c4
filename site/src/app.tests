import shading { Vec2, vec2 }
import test_tabs { TestColor, open_tab, wait }
import ./picture/doves
import ./picture/signposts
import ./rules/habits { Habit }
import ./rules/plan
import ./rules/visitors { Visitor }
import ./testing/input { drag, point_at }
import ./testing/looking { color_at, habit_of, is_carpet, is_marble, is_water }
import ./testing/opening { open_palace, redraw }

with test_tabs

test "the palace has carpets, marble, a fountain, walls and a garden" {
  set_time_limit(2m)
  tab = open_palace()
  redraw(tab)
  expect is_carpet(color_at(tab, vec2(74, 43.3))) and is_carpet(color_at(tab, vec2(95, 47)))
  expect is_marble(color_at(tab, vec2(76, 52))) and is_marble(color_at(tab, vec2(26, 35.5)))

  expect is_water(color_at(tab, vec2(55, 36.2)))
  wall = color_at(tab, vec2(25, 56.5))
  expect wall.r > 130 and wall.r > wall.b
  lawn = color_at(tab, vec2(10, 10))
  expect lawn.g > lawn.r + 10 and lawn.g < 90
}

test "visitors are drawn where they are, in the colors of their habits" {
  set_time_limit(2m)
  tab = open_palace()
  redraw(tab)

  // The page's palace has the same seed, and has only just started.
  everyone = World(1).palace.crowd.everyone()
  in_view = everyone.filter(visitor => not everyone.any(other => hides(other, visitor)))
  for habit in Habit.all {
    for visitor in in_view.filter(visitor => visitor.habit == habit).reversed()[..8] {
      expect habit_of(color_at(tab, visitor.body.at - vec2(0.03, 0.25))) == habit
    }
  }
}

fn hides(other: Visitor, visitor: Visitor) -> Bool {
  offset = other.body.at - visitor.body.at
  other.id != visitor.id and offset.x.abs() < 0.6 and -0.2 < offset.y < 1.3
}

// While the palace is paused, no tick ever has the carpets sent to the GPU again.
test "whenever the GPU is lost, the palace is drawn again with the paths that were laid" {
  set_time_limit(16m)
  tab = open_palace()
  tab.click("Path")
  drag(tab, vec2(72, 53), vec2(82, 53))
  for is_paused in [false, true] {
    if is_paused { tab.click("Pause") }

    // The tab is hidden for none of the outage, for its start, or for all of it.
    for hidden_for in [0s, 1s, 3s] {
      if hidden_for > 0s { tab.hide() }
      tab.lose_gpu(missing_for: 1s)
      wait(hidden_for)
      if hidden_for > 0s { tab.show() }
      wait(3s - hidden_for)
      redraw(tab)
      expect is_carpet(color_at(tab, vec2(76, 52.6))) and is_marble(color_at(tab, vec2(74, 49)))
      expect is_carpet(color_at(tab, vec2(74, 43.3)))
    }
  }
}

test "a browser with no GPU is told so" {
  set_time_limit(2m)
  tab = open_tab("/")
  wait(50ms)
  expect tab.is_visible("This page needs WebGPU.")
}

test "each counter has a desk, and a clerk who's red in the face if its line is long" {
  set_time_limit(2m)
  tab = open_palace()
  redraw(tab)
  lines = World(1).palace.crowd.lines
  expect lines.any(line => line.size > 65) and lines.any(line => line.is_empty())
  for counter, line in lines {
    lamp = plan.in_lane(counter, -0.5) - plan.hall_of(counter).inward.perpendicular() * 0.7
    expect color_at(tab, lamp).r > 150

    face = color_at(tab, plan.in_lane(counter, -1.35) - vec2(0, 0.2))
    if line.size > 65 { expect face.r > face.g + 40 }
    if line.is_empty() { expect face.r < face.g + 45 }
  }
}

test "a sign has a bar for each line that it has heard of, and doves are on their way to it" {
  set_time_limit(2m)
  tab = open_palace()
  redraw(tab)
  twin = World(1).palace
  sign = twin.signs[1]

  // This looks half way up the board, which a line of 50 would just reach.
  expect sign.board.lengths.any(length => length > 65)
  for counter, length in sign.board.lengths {
    color = color_at(tab, signposts.bar_foot(sign.at, counter) - vec2(0, 1.1))
    if length > 65 { expect color.r > 130 }
    if length < 35 { expect color.r < 130 }
  }

  expect color_at(tab, signposts.bar_foot(sign.at, sign.board.named) - vec2(0, 1.95)).b > 220

  birds = doves.in_palace(twin, 1).filter(bird => not bird.is_shadow and bird.size > 0.6)
  expect birds.size > 40
  for bird in birds[..12] { expect color_at(tab, bird.at).b > 170 }
}

test "a lane wears through to coral where trusters have waited, and not where they haven't" {
  set_time_limit(2m)
  tab = open_palace()
  redraw(tab)
  twin = World(1).palace
  spots = List
    .filled_by(35, counter => plan.in_lane(counter, 12.5))
    .filter(at => twin.crowd.everyone().all(visitor => (visitor.body.at - at).length() > 1.5))
    .filter(at => doves.in_palace(twin, 1).all(bird => (bird.at - at).length() > 1))
  worn = spots.filter(at => twin.wear.of(:trust).waited[plan.tile_at(at)] > 400)
  unworn = spots.filter(at => twin.wear.of(:trust).waited[plan.tile_at(at)] == 0)
  expect worn.size > 0 and unworn.size > 5
  for color in worn.map(at => color_at(tab, at)) {
    expect color.r > color.b + 20 and color.r > color.g + 40
  }

  for at in unworn { expect is_carpet(color_at(tab, at)) }
}

test "a string of lights runs to the counter that a sign names, and the brush has a ring" {
  set_time_limit(2m)
  tab = open_palace()
  tab.click("Pause")
  tab.click("Read the carpets")
  point_at(tab, vec2(78, 52))
  redraw(tab)
  expect habit_of(color_at(tab, vec2(81.5, 52))) == :compare

  // The lights are 1.1 tiles apart, so this stretch has at least one.
  sign = World(1).palace.signs[0]
  (from, to) = (signposts.board_center(sign.at), plan.in_lane(sign.board.named, 0))
  stretch = List.filled_by(12, k => from + (to - from).normalize_or_zero() * (13 + F32(k) * 0.12))
  expect stretch.any(at => color_at(tab, at).b > 150)
}

test "worn lanes have a stripe for each habit, side by side" {
  set_time_limit(2m)
  tab = open_palace()
  tab.click("Pause")
  tab.click("Read the carpets")
  redraw(tab)
  wear = World(1).palace.wear
  for (habit, aside) in [
    (Habit.compare, F32(0.6)),
    (Habit.trust, F32(0)),
    (Habit.follow, F32(-0.6)),
  ] {
    spots = List.filled_by(10 * 6, k => plan.in_lane(k / 6, F32(k % 6) * 2 + 2.5))
    most_worn = spots.max_by(at => worn_across(wear.of(habit).waited, at)) else panic("no spots")
    expect hue_of(color_at(tab, most_worn + vec2(0, aside))) == habit
  }

  // Followers have never stood in this lane, though comparers have.
  lane = List
      .filled_by(10, counter => plan.in_lane(counter, 2.5))
      .filter(at => worn_across(wear.of(:follow).waited, at) == 0)
      .max_by(at => worn_across(wear.of(:compare).waited, at))
    else panic("no such lane")
  expect worn_across(wear.of(:compare).waited, lane) > 50
  expect hue_of(color_at(tab, lane - vec2(0, 0.6))) is none

  // Lines have run out into the court in the west, and never in the east.
  west = List.filled_by(15, k => vec2(20.2, 24 + F32(k) * 0.15))
  expect west.any(at => hue_of(color_at(tab, at)) == :trust)
  expect west.all(at => is_carpet(color_at(tab, vec2(104 - at.x, at.y))))
}

// This is for the western lanes, each of which is two rows of tiles.
fn worn_across(waited: [Int], at: Vec2) -> Int {
  waited[plan.tile_at(at - vec2(0, 0.5))] + waited[plan.tile_at(at + vec2(0, 0.5))]
}

// A thin stripe is mixed with the carpet round it, so this only asks which color it leans to.
fn hue_of(color: TestColor) -> Habit? {
  if color.g > color.r + 30 { return :compare }
  if color.r < color.b + 30 { return none }
  if color.g > color.b + 30 { :follow } else { :trust }
}
