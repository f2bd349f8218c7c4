// Gets each visitor to where it has decided to go: to a sign, and then to the back of a line.
import ./carpets { Carpets }
import ./counters { Counter, counter_count }
import ./crowd { Crowd }
import ./plan
import ./routes { Footing, Route }
import ./signs { Sign }
import ./walking { Throng }

pub const waiters_per_tile: F32 = 4

// `stale_routes` is how many of the routes to desks may be older than the floor.
pub type Traffic {
  floor: List<Footing>,
  to_desks: List<Route>,
  to_signs: Route,
  stale_routes: Int = 0,
}

pub fn Traffic.new(carpets: Carpets, signs: [Sign]) -> Traffic {
  floor = routes.survey(carpets)
  to_desks = List.filled_by(counter_count, counter => route_to_desk(floor, counter))
  Traffic { floor, to_desks, to_signs: route_to_signs(floor, signs) }
}

// The goal is both of the tiles in front of the desk.
fn route_to_desk(floor: [Footing], counter: Counter) -> Route {
  (middle, aside) = (plan.in_lane(counter, 0.5), plan.hall_of(counter).inward.perpendicular() * 0.5)
  Route(floor, [middle - aside, middle + aside])
}

// Nobody makes for a blank sign, or thousands might pile up there while its doves were coming.
fn route_to_signs(floor: [Footing], signs: [Sign]) -> Route {
  Route(floor, signs.filter(sign => sign.board.is_complete()).map(sign => sign.at))
}

// Call this whenever the carpets have changed, or which signs can be read, or where they stand.
pub fn Traffic.replan(edit self, carpets: Carpets, signs: [Sign]) {
  @floor = routes.survey(carpets)
  @to_signs = route_to_signs(@floor, signs)
  @stale_routes = counter_count
}

pub fn Traffic.tick(edit self, edit crowd: Crowd, now: Int) {
  claim crowd.has_only_minds_of(old crowd)

  @refresh_a_route(now)
  @move_everyone(edit crowd, now)
  @join_lines(edit crowd, now)
}

// Working out every route at once would stall the page. An old route is only slower, and never
// blocked, so they can take turns.
fn Traffic.refresh_a_route(edit self, now: Int) {
  if @stale_routes == 0 { return }
  counter = now.floor_mod(counter_count)
  @to_desks[counter] = route_to_desk(@floor, counter)
  @stale_routes -= 1
}

fn Traffic.move_everyone(self, edit crowd: Crowd, now: Int) {
  throng = throng_of(crowd)
  crowd.each_walker((id, bound_for, edit body) => {
    heading = match bound_for {
      some(counter) => @to_desks[counter].heading(body.at)
      none => @to_signs.heading(body.at)
    }

    walking.step(edit body, walking.weave(heading, id, now), throng, @floor)
  })

  // Those in line shuffle up to their places, so a long line runs back along the way it came.
  crowd.each_in_line((counter, place, edit body) => {
    route = @to_desks[counter]
    gap = route.distance(body.at) - F32(place) / waiters_per_tile
    walking.step(edit body, route.heading(body.at) * walking.eagerness(gap), throng, @floor)
  })
}

fn throng_of(crowd: Crowd) -> Throng {
  var throng = Throng()
  for walker in crowd.walkers { throng.add(walker.body.at) }
  for line in crowd.lines {
    for waiter in line { throng.add(waiter.visitor.body.at) }
  }

  throng
}

// A walker joins its line on reaching the back of it.
fn Traffic.join_lines(self, edit crowd: Crowd, now: Int) {
  for index in reverse 0..crowd.walkers.size {
    counter = crowd.walkers[index].counter() else continue
    back_of_line = F32(crowd.lines[counter].size) / waiters_per_tile + 0.7
    if @to_desks[counter].distance(crowd.walkers[index].body.at) < back_of_line {
      crowd.join_line(index, now)
    }
  }
}
