// The quickest ways across the floor. Any open tile can be crossed, but bare marble is slow, so
// visitors keep to the carpets where they can. Nobody is stranded when a carpet is lifted.
import shading { Vec2, vec2 }
import ./carpets { Carpets }
import ./plan

// A diagonal step is about 7/5 as long as a straight one.
const straight = 5
const diagonal = 7
const unreachable = 1_000_000

// `effort` is the time that it takes to cross a tile, in tenths of the time on carpet. A carpet's
// fringe is a little slower than its middle, which keeps a crowd from hugging the inside of a bend.
pub table Footing | effort: Int {
  carpet          | 10
  fringe          | 12
  marble          | 30
  wall            | 0
}

const fringe_width: F32 = 0.7

pub fn Footing.speed(self) -> F32 { F32(Footing.carpet.effort) / F32(@effort) }

pub fn survey(carpets: Carpets) -> List<Footing> {
  List.filled_by(plan.tile_count, tile => match fixed_footing[tile] {
    :marble if carpets.edge_distances[tile] < -fringe_width => Footing.carpet
    :marble if carpets.covers(tile) => Footing.fringe
    footing => footing
  })
}

// The lanes have carpets of their own, which can't be lifted.
const fixed_footing: List<Footing> = List.filled_by(plan.tile_count, tile => {
  at = plan.center_of(tile)
  if plan.is_in_lane(at) {
    Footing.carpet
  } else if plan.is_in_court(at) or plan.is_in_porch(at) {
    Footing.marble
  } else {
    Footing.wall
  }
})

pub fn is_open(at: Vec2) -> Bool { fixed_footing[plan.tile_at(at)] != :wall }

// What it costs to reach the nearest goal from each tile.
pub type Route { costs: List<Int> }

// This is Dijkstra's algorithm. No open tile is at the plan's edge, so each has eight neighbors.
pub fn Route.new(floor: [Footing], goals: [Vec2]) -> Route {
  var costs = List.filled(plan.tile_count, unreachable), frontier = Heap<(Int, Int)>()
  for goal in goals {
    costs[plan.tile_at(goal)] = 0
    frontier.push((0, plan.tile_at(goal)), is_cheaper)
  }

  while frontier.pop(is_cheaper) is some((cost, tile)) {
    if cost > costs[tile] { continue }
    for down in -1..=1 {
      for across in -1..=1 {
        next = tile + down * plan.width + across
        total = cost + (step_cost(floor, next, across, down) else continue)
        if total >= costs[next] { continue }
        costs[next] = total
        frontier.push((total, next), is_cheaper)
      }
    }
  }

  Route { costs }
}

// A diagonal step mustn't cut across other footing. So one of a tile's four sides always leads
// closer to the goal, which `heading` relies on.
fn step_cost(floor: [Footing], to: Int, across: Int, down: Int) -> Int? {
  footing = floor[to]
  if footing == :wall { return none }
  if across == 0 or down == 0 { return straight * footing.effort }
  if floor[to - across] != footing or floor[to - down * plan.width] != footing { return none }
  diagonal * footing.effort
}

fn is_cheaper(a: (Int, Int), b: (Int, Int)) -> Bool { a.0 < b.0 }

// Which way to walk from an open place. It's zero on a goal's tile.
pub fn Route.heading(self, at: Vec2) -> Vec2 {
  tile = plan.tile_at(at)
  vec2(@slope(tile, 1), @slope(tile, plan.width)).normalize_or_zero()
}

// How much is saved by a step along one axis, with the sign of the better direction.
fn Route.slope(self, tile: Int, stride: Int) -> F32 {
  (before, after) = (@costs[tile - stride], @costs[tile + stride])
  saving = F32(max(@costs[tile] - min(before, after), 0))
  if after <= before { saving } else { -saving }
}

// How far is left to go, in tiles of carpet.
pub fn Route.distance(self, at: Vec2) -> F32 {
  tile = plan.tile_at(at)
  F32(@costs[tile]) / F32(straight * Footing.carpet.effort)
    - (at - plan.center_of(tile)).dot(@heading(at))
}
