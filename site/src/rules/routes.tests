import ./counters { counter_count }

fn route_to(goal: Vec2, carpets: Carpets) -> Route { Route(survey(carpets), [goal]) }

// The places that someone passes who follows a route to its end.
fn walk(route: Route, from: Vec2) -> List<Vec2> {
  var places: List<Vec2> = [from], at = from
  while route.heading(at) != Vec2.zero() and places.size < 2000 {
    at += route.heading(at) * 0.2
    places.push(at)
  }

  places
}

test "every desk can be reached from every open tile, with carpets or without" {
  for carpets in [Carpets.star(), Carpets.bare()] {
    for counter in 0..counter_count {
      desk = plan.in_lane(counter, 0.5)
      route = route_to(desk, carpets)
      expect is_open(desk)
      for tile in 0..plan.tile_count {
        at = plan.center_of(tile)
        if not is_open(at) or tile == plan.tile_at(desk) { continue }
        expect route.costs[tile] < unreachable and route.heading(at) != Vec2.zero()
      }
    }
  }
}

test "a route goes the long way round by carpet, and straight across once that's lifted" {
  (start, corner, goal) = (vec2(24.5, 52.5), vec2(24.5, 30.5), vec2(44.5, 30.5))
  var carpets = Carpets.bare()
  carpets.lay(start, corner)
  carpets.lay(corner, goal)
  expect walk(route_to(goal, carpets), start).any(at => (at - corner).length() < 4)

  carpets.lift(start, corner)
  carpets.lift(corner, goal)
  expect walk(route_to(goal, carpets), start).all(at => (at - corner).length() > 10)
}

test "marble counts for three times the distance" {
  (start, goal) = (vec2(25.5, 50.5), vec2(35.5, 50.5))
  var carpets = Carpets.bare()
  expect route_to(goal, carpets).distance(start) == 30
  carpets.lay(start, goal)
  expect route_to(goal, carpets).distance(start) == 10
}

test "a single tap lays a round rug" {
  var carpets = Carpets.bare()
  carpets.lay(vec2(30, 30), vec2(30, 30))
  expect carpets.covers(plan.tile_at(vec2(31, 30)))
    and not carpets.covers(plan.tile_at(vec2(33, 30)))
}
