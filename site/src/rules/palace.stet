// The whole palace, and what happens in it at each tick.
import random { Rng }
import shading { Vec2, vec2 }
import ./board { Bulletin }
import ./carpets { Carpets, distance_to_stroke }
import ./chronicle { Chronicle }
import ./counters { Counter, Wing, counter_count, counters_per_wing, wing_count }
import ./crowd { Crowd, Waiter }
import ./habits { Habit, Pair }
import ./plan { Gate }
import ./routes { Footing, Route }
import ./signs { Sign, beats_per_tile }
import ./visitors { Body, Visitor }
import ./walking { Throng }
import ./wear { Wear }

pub const ticks_per_second = 20

// The gates stay shut while this many visitors are inside.
pub const capacity = 4000

// A clerk at ease takes from `quickest_service` to `slowest_service` ticks over a petition. A line
// makes a clerk hurry, and one that's `alarming_line` long or more doubles the pace.
const quickest_service = 11
const slowest_service = 23
pub const alarming_line = 60

const ticks_between_doves = 42

pub const most_signs = 8
pub const brush_radius: F32 = 3.5
pub const reading_distance: F32 = 3
pub const waiters_per_tile: F32 = 4

// `arrivals` is in visitors a second, and `dove_speed` in tiles a second.
pub data Settings { arrivals: Size = 42, dove_speed: Size = 6 }

// A visitor who has been served. It's remembered for `departure_ticks`, so that it can be seen to
// go.
pub data Departure { visitor: Visitor, counter: Counter, waited: Int, served_at: Int }

pub const departure_ticks = 24

// Newcomers take the habit of their gate, in `lessons`. `floor` and the routes follow from the
// carpets and the signs. Each clerk is free from the tick in `busy_until`.
pub type Palace {
  pub settings: Settings = Settings {},
  pub readonly now: Int,
  pub readonly crowd: Crowd,
  pub readonly carpets: Carpets,
  pub readonly wear: Wear,
  pub readonly chronicle: Chronicle,
  pub readonly signs: List<Sign>,
  pub readonly lessons: List<Habit> = [:compare, :trust, :follow],
  pub readonly departures: List<Departure> = [],
  busy_until: List<Int>,
  floor: List<Footing>,
  to_desks: List<Route>,
  to_signs: Route,
  stale_routes: Int = 0,
  signs_made: Int = plan.gate_count,
  rng: Rng,
}
  // There's always a sign for a newcomer to go to.
  claim 1 <= @signs.size <= most_signs

pub fn Palace.new(seed: Int) -> Palace {
  carpets = Carpets.star()
  floor = routes.survey(carpets)
  signs = List.filled_by(plan.gate_count, gate => Sign(gate, plan.porch(gate) - vec2(0, 6)))
  var palace = Palace {
    now: -15 * ticks_per_second,
    crowd: Crowd(),
    carpets,
    wear: Wear(),
    chronicle: Chronicle(),
    signs,
    busy_until: List.filled(counter_count, 0),
    floor,
    to_desks: List.filled_by(counter_count, counter => route_to_desk(floor, counter)),
    to_signs: route_to_signs(floor, signs),
    rng: random.new(seed),
  }

  // The doves are already going round when the gates open, at tick 0.
  while palace.now < 0 {
    palace.now += 1
    palace.spread_news()
  }

  palace
}

// The goal is both of the tiles in front of the desk.
fn route_to_desk(floor: [Footing], counter: Counter) -> Route {
  (middle, aside) = (plan.in_lane(counter, 0.5), plan.hall_of(counter).inward.perpendicular() * 0.5)
  Route(floor, [middle - aside, middle + aside])
}

fn route_to_signs(floor: [Footing], all: [Sign]) -> Route { Route(floor, all.map(sign => sign.at)) }

pub fn Palace.tick(edit self) {
  @now += 1
  @refresh_a_route()
  @spread_news()
  @admit_visitors()
  @read_signs()
  @move_everyone()
  @join_lines()
  @serve_petitions()
  @wear.add_tick(@crowd)
  if @now % ticks_per_second == 0 { @chronicle.end_second(@wing_totals()) }
}

pub fn Palace.wing_totals(self) -> List<Int> {
  List.filled_by(wing_count, wing => @count_lines(wing).lengths.sum())
}

// ## What a person can change

pub fn Palace.lay_carpet(edit self, from: Vec2, to: Vec2) {
  @carpets.lay(from, to)
  @survey_floor()
}

pub fn Palace.lift_carpet(edit self, from: Vec2, to: Vec2) {
  @carpets.lift(from, to)
  @survey_floor()
}

fn Palace.survey_floor(edit self) {
  @floor = routes.survey(@carpets)
  @stale_routes = counter_count
  @to_signs = route_to_signs(@floor, @signs)
}

// Working out every route at once would stall the page. An old route is only slower, and never
// blocked, so they can take turns.
fn Palace.refresh_a_route(edit self) {
  if @stale_routes == 0 { return }
  counter = @now.floor_mod(counter_count)
  @to_desks[counter] = route_to_desk(@floor, counter)
  @stale_routes -= 1
}

pub fn Palace.clear_wear(edit self) { @wear = Wear() }

pub type Refusal = not_in_court | too_many_signs | last_sign

pub fn can_stand_sign(at: Vec2) -> Bool { plan.is_in_court(at) and routes.is_open(at) }

// A new sign is blank until its first doves have come.
pub fn Palace.place_sign(edit self, at: Vec2) {
  if not can_stand_sign(at) { fail Refusal.not_in_court }
  if @signs.size == most_signs { fail Refusal.too_many_signs }

  var sign = Sign(@signs_made, at)
  for wing in 0..wing_count { sign.send_dove(@count_lines(wing)) }
  @signs.push(sign)
  @signs_made += 1
  @to_signs = route_to_signs(@floor, @signs)
}

pub fn Palace.remove_sign(edit self, id: Int) {
  index = @signs.find_where(sign => sign.id == id) else return
  if @signs.size == 1 { fail Refusal.last_sign }
  @signs.remove(index)
  @to_signs = route_to_signs(@floor, @signs)
}

// A stroke of a brush teaches the visitors that it passes over, and any gate too.
pub fn Palace.teach(edit self, habit: Habit, from: Vec2, to: Vec2) {
  @crowd.teach(habit, at => distance_to_stroke(at, from, to) < brush_radius)
  for gate, edit lesson in @lessons {
    if distance_to_stroke(plan.porch(gate), from, to) < brush_radius { lesson = habit }
  }
}

pub fn Palace.teach_everyone(edit self, habit: Habit) {
  @crowd.teach(habit, _ => true)
  @lessons.fill(habit)
}

// ## News

// How far each dove flies in a tick.
pub fn Palace.wingbeats(self) -> Size { @settings.dove_speed * beats_per_tile / ticks_per_second }

// The wings take turns to send their doves.
fn Palace.spread_news(edit self) {
  beats = @wingbeats()
  for edit sign in @signs { sign.fly_doves(beats) }
  for wing in 0..wing_count {
    if @now.floor_mod(ticks_between_doves) == wing * ticks_between_doves / wing_count {
      @send_doves(wing)
    }
  }
}

fn Palace.send_doves(edit self, wing: Wing) {
  bulletin = @count_lines(wing)
  for edit sign in @signs { sign.send_dove(bulletin) }
}

fn Palace.count_lines(self, wing: Wing) -> Bulletin {
  lengths: List<Size> =
    List.filled_by(counters_per_wing, k => @crowd.lines[counters.first_in(wing) + k].size)
  Bulletin { wing, lengths, counted_at: @now }
}

// ## Visitors

// The middle gate is the grand one, and lets in more than the other two together.
const gate_shares: List<F64> = [0.2, 0.6, 0.2]
const tries_per_tick = 4

fn Palace.admit_visitors(edit self) {
  chance = F64(@settings.arrivals) / ticks_per_second / tries_per_tick
  for gate, share in gate_shares {
    for _ in 0..tries_per_tick {
      has_room = @crowd.arrived - @crowd.served < capacity
      if has_room and @rng.chance(chance * share) { @admit_at(gate) }
    }
  }
}

fn Palace.admit_at(edit self, gate: Gate) {
  (across, haste) = @rng.float32_pair()
  at = plan.porch(gate) + vec2(across * 3.6 - 1.8, 1.1)
  @crowd.admit(@lessons[gate], Body { at, was_at: at, pace: 0.85 + haste * 0.3 })
}

fn Palace.read_signs(edit self) {
  @crowd.each_walker((edit walker) => {
    for edit sign in @signs {
      is_near = (walker.body.at - sign.at).length_squared() < reading_distance * reading_distance
      if is_near and walker.can_read(sign) { walker.read(edit sign, Pair.draw(edit @rng)) }
    }
  })
}

fn Palace.move_everyone(edit self) {
  throng = @throng()
  @crowd.each_walker((edit walker) => {
    heading = match walker.counter() {
      some(counter) => @to_desks[counter].heading(walker.body.at)
      none => @to_signs.heading(walker.body.at)
    }

    walking.step(edit walker.body, walking.weave(heading, walker.id, @now), throng, @floor)
  })

  // Those in line shuffle up to their places, so a long line runs back along the way it came.
  @crowd.each_in_line((counter, place, edit body) => {
    route = @to_desks[counter]
    gap = route.distance(body.at) - F32(place) / waiters_per_tile
    walking.step(edit body, route.heading(body.at) * walking.eagerness(gap), throng, @floor)
  })
}

fn Palace.throng(self) -> Throng {
  var throng = Throng()
  for walker in @crowd.walkers { throng.add(walker.body.at) }
  for line in @crowd.lines {
    for waiter in line { throng.add(waiter.visitor.body.at) }
  }

  throng
}

// A walker joins its line on reaching the back of it.
fn Palace.join_lines(edit self) {
  for index in reverse 0..@crowd.walkers.size {
    counter = @crowd.walkers[index].counter() else continue
    back_of_line = F32(@crowd.lines[counter].size) / waiters_per_tile + 0.7
    if @to_desks[counter].distance(@crowd.walkers[index].body.at) < back_of_line {
      @crowd.join_line(index, @now)
    }
  }
}

fn Palace.serve_petitions(edit self) {
  @departures.retain(departure => @now - departure.served_at < departure_ticks)
  for counter in 0..counter_count {
    if @now < @busy_until[counter] { continue }
    Waiter { visitor, joined_at } = @crowd.serve(counter) else continue
    @departures.push(Departure { visitor, counter, waited: @now - joined_at, served_at: @now })
    @chronicle.note_service(visitor.habit, @now - joined_at)

    at_ease = @rng.between(quickest_service, slowest_service)
    alarm = min(@crowd.lines[counter].size, alarming_line)
    @busy_until[counter] = @now + at_ease * alarming_line / (alarming_line + alarm)
  }
}
