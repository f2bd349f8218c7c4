// How bodies move: along a route, round each other, and never through a wall.
import math { tau }
import shading { Vec2, direction, saturate, sin, vec2 }
import ./plan
import ./routes { Footing }
import ./visitors { Body }

// In tiles for each tick.
const walking_speed: F32 = 0.23
const hardest_shove: F32 = 0.16

const weave_ticks = 70

// Bodies push each other away when they're closer than this, and keep `wall_margin` from a wall.
const elbow_room: F32 = 0.8
const wall_margin: F32 = 0.3

// Where everyone stood at the start of a tick, filed by tile so that neighbors are quick to find.
// Each tile has a chain through `spots`, which begins at `firsts[tile]`.
pub type Throng { firsts: List<Int>, spots: List<Spot> = [] }
data Spot { at: Vec2, next: Int }

const end_of_chain = -1

pub fn Throng.new() -> Throng {
  Throng { firsts: List.filled(plan.tile_count, end_of_chain) }
}

pub fn Throng.add(edit self, at: Vec2) {
  tile = plan.tile_at(at)
  @spots.push(Spot { at, next: @firsts[tile] })
  @firsts[tile] = @spots.size - 1
}

// How far the neighbors push someone who stands here. A body doesn't push itself.
fn Throng.shove(self, at: Vec2) -> Vec2 {
  var total = Vec2.zero()
  here = plan.tile_at(at)
  for row in -1..=1 {
    for column in -1..=1 {
      var link = @firsts[here + row * plan.width + column]
      while link != end_of_chain {
        away = at - @spots[link].at
        if 0 < away.length_squared() < elbow_room * elbow_room {
          total += away * (elbow_room / away.length() - 1)
        }

        link = @spots[link].next
      }
    }
  }

  total * min(0.3, hardest_shove / max(total.length(), 0.001))
}

// Takes one tick's step. `wish` is a heading, which is 1 long for a full walk and 0 to stand.
pub fn step(edit body: Body, wish: Vec2, throng: Throng, floor: [Footing]) {
  // However hard it's pushed, a body never steps into a wall.
  claim if routes.is_open(old body.at) { routes.is_open(body.at) }

  speed = walking_speed * body.pace * floor[plan.tile_at(body.at)].speed()
  body.velocity =
    body.velocity.mix(wish * speed + throng.shove(body.at) * speed / walking_speed, 0.3)
  body.was_at = body.at

  // Moving along each axis by itself lets a body slide along a wall.
  slide(edit body, vec2(body.velocity.x, 0))
  slide(edit body, vec2(0, body.velocity.y))
}

fn slide(edit body: Body, by: Vec2) {
  is_clear = routes.is_open(body.at + by + by.normalize_or_zero() * wall_margin)
  if is_clear and routes.is_open(body.at + by) { body.at += by }
}

// How eagerly someone walks who has this far to go, slowing to a stop at the end.
pub fn eagerness(distance: F32) -> F32 { saturate(distance * 0.8) }

// Nobody walks quite straight. Each visitor weaves in its own time, which spreads a crowd out.
pub fn weave(heading: Vec2, id: Int, tick: Int) -> Vec2 {
  heading.rotate(direction(sin(F32((tick + id * 37) % weave_ticks) / weave_ticks * tau) * 0.45))
}
