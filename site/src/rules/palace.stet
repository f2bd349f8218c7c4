// The whole palace, and what happens in it at each tick.
import random { Rng }
import shading { Vec2, vec2 }
import ./arrivals { Guest }
import ./brush
import ./carpets { Carpets }
import ./chronicle { Chronicle }
import ./counters { Counter, counter_count, wing_count }
import ./crowd { Crowd, Waiter, capacity }
import ./design { Design, Layout }
import ./habits { Habit }
import ./news
import ./plan { Gate }
import ./routes { Footing }
import ./signs { Sign, beats_per_tile }
import ./traffic { Traffic }
import ./visitors { Body, Mind, Visitor }
import ./wear { Wear }

pub const ticks_per_second = 20

// A clerk at ease takes from `quickest_service` to `slowest_service` ticks over a petition. A line
// makes a clerk hurry, and one that's `alarming_line` long or more doubles the pace.
const quickest_service = 11
const slowest_service = 23
pub const alarming_line = 60

pub const most_signs = 8

// `arrivals` is in visitors a second, and `dove_speed` in tiles a second.
pub data Settings { arrivals: Size = 42, dove_speed: Size = 6 }

// A visitor who has been served. It's remembered for `departure_ticks`, so that it can be seen to
// go.
pub data Departure { visitor: Visitor, counter: Counter, waited: Int, served_at: Int }

pub const departure_ticks = 24

// Newcomers take the habit of their gate, in `lessons`. Each clerk is free from the tick in
// `busy_until`. `is_rearranged` is whether it has ever had other paths or signs than the usual
// ones.
pub type Palace {
  pub settings: Settings = Settings {},
  pub readonly now: Int,
  pub readonly crowd: Crowd,
  pub readonly carpets: Carpets,
  pub readonly wear: Wear,
  pub readonly chronicle: Chronicle,
  pub readonly signs: List<Sign>,
  pub readonly lessons: List<Habit> = [:compare, :trust, :follow],
  pub readonly departures: List<Departure> = [],
  pub readonly is_rearranged: Bool = false,
  busy_until: List<Int>,
  traffic: Traffic,
  signs_made: Int = plan.gate_count,
  rng: Rng,
}
  claim 1 <= @signs.size <= most_signs
  // There's always a sign for a newcomer to go to, which it can read.
  claim any sign in @signs { sign.board.is_complete() }
  claim every sign in @signs { can_stand_sign(sign.at) }
  // So two signs that seem to stand in the same place really do, and give the same trial.
  claim every sign in @signs { plan.is_on_eighths(sign.at) }
  // A visitor remembers a sign by its id, so no two have the same one.
  claim every later, sign in @signs {
    sign.id < @signs_made and every earlier in 0..later { @signs[earlier].id < sign.id }
  }
  // The palace is never overfull.
  claim @crowd.count_inside() <= capacity
  // No tool hurries a dove or changes what a sign says, and a new sign's doves carry true counts.
  // `move_sign` says so for itself.
  claim every pub method except [tick, move_sign] {
    @now == old @now and every sign in @signs {
      (any earlier in old @signs { identical(sign, earlier) })
        or news.is_newly_placed(sign, @crowd, @now)
    }
  }
  // Only the three tools for signs put one up, move one or take one down.
  claim every pub method except [tick, place_sign, move_sign, remove_sign] {
    identical(@signs, old @signs)
  }
  // No tool but a brush touches a visitor.
  claim every pub method except [tick, teach, teach_everyone] { identical(@crowd, old @crowd) }
  // Every change to the signs or to the floor that visitors walk on is noted, and nothing else is.
  claim every pub method {
    @is_rearranged
      == (old @is_rearranged
        or @signs.size != old @signs.size
        or (any i, sign in @signs { not identical(sign.at, (old @signs)[i].at) })
        or routes.survey(@carpets) != routes.survey(old @carpets))
  }

pub fn Palace.new(seed: Int) -> Palace {
  prove every sign in first_signs { identical(sign.at, plan.nearest_eighth(sign.at)) }

  carpets = Carpets.star()
  Palace {
    now: 0,
    crowd: Crowd(),
    carpets,
    wear: Wear(),
    chronicle: Chronicle(),
    signs: first_signs,
    busy_until: List.filled(counter_count, 0),
    traffic: Traffic(carpets, first_signs),
    rng: random.new(seed),
  }
}

const first_signs: List<Sign> = signs_at_opening()

// The doves are already going round when the gates open, at tick 0.
fn signs_at_opening() -> List<Sign> {
  var signs = List.filled_by(plan.gate_count, gate => Sign(gate, usual_place(gate)))
  for now in 1 - 15 * ticks_per_second..=0 {
    for edit sign in signs { news.carry(edit sign, Crowd(), now, Settings {}.wingbeats()) }
  }

  signs
}

fn usual_place(gate: Gate) -> Vec2 { plan.nearest_eighth(plan.porch(gate) - vec2(0, 6)) }

pub fn usual_layout() -> Layout {
  Layout(Carpets.star(), List.filled_by(plan.gate_count, gate => usual_place(gate)))
}

// An empty palace of this design, whose doves have gone round until every sign can be read.
pub fn Palace.of(design: Design, seed: Int) -> Palace {
  claim result.crowd.arrived == 0 and result.crowd.served == 0
  claim identical(result.carpets, design.layout.carpets)
  claim result.lessons == design.lessons and result.settings == design.settings
  claim result.signs.size == design.layout.places.size and every i, sign in result.signs {
    identical(sign.at, design.layout.places[i]) and sign.board.is_complete()
  }

  claim result.is_rearranged == not design.layout.is_same_as(usual_layout())

  (layout, crowd) = (design.layout, Crowd())
  var signs = List.filled_by(layout.places.size, id => Sign(id, layout.places[id])), now = 0
  while not signs.all(sign => sign.board.is_complete()) {
    now += 1
    for edit sign in signs {
      news.carry(edit sign, crowd, now, design.settings.wingbeats())
    }
  }

  prove signs[0].board.is_complete()
  Palace {
    settings: design.settings,
    now,
    crowd,
    carpets: layout.carpets,
    wear: Wear(),
    chronicle: Chronicle(),
    signs,
    lessons: design.lessons,
    is_rearranged: not layout.is_same_as(usual_layout()),
    busy_until: List.filled(counter_count, 0),
    traffic: Traffic(layout.carpets, signs),
    signs_made: signs.size,
    rng: random.new(seed),
  }
}

// Where each sign stands.
pub fn Palace.places(self) -> List<Vec2> { @signs.map(sign => sign.at) }

pub fn Palace.layout(self) -> Layout {
  claim identical(result.carpets, @carpets)
  claim is_permutation(result.places, @signs.map(sign => sign.at))

  Layout(@carpets, @places())
}

pub fn Palace.design(self) -> Design {
  Design { layout: @layout(), lessons: @lessons, settings: @settings }
}

// Visitors come by chance, unless there's a `queue` at the gates. Then it's only those who come in,
// from its front, for as long as there's room.
pub fn Palace.tick(edit self, queue: [Guest]? = none) {
  spec beats = old @settings.dove_speed * beats_per_tile / ticks_per_second

  claim @now == old @now + 1
  claim @signs.size == old @signs.size and every i, sign in @signs {
    news.has_moved_on((old @signs)[i], sign, old @crowd, @now, beats)
  }

  // A visitor keeps its decision, unless it's walking and reads one of the palace's signs.
  claim every mind: Mind {
    if @crowd.has(mind) and mind.id < old @crowd.arrived {
      (old @crowd).has(mind)
        or any walker in old @crowd.walkers { walker.may_come_to(mind, @signs) }
    }
  }

  // One who has only just come in has no decision, unless it has read one of them too.
  claim every mind: Mind {
    if @crowd.has(mind) and mind.id >= old @crowd.arrived {
      mind.decision is none or any sign in @signs { mind.follows_from(sign.board) }
    }
  }

  claim if queue is some(guests) {
    @crowd.arrived == min(old @crowd.arrived + guests.size, old @crowd.served + capacity)
  }

  @now += 1
  @spread_news()
  if queue is some(guests) { @admit_guests(guests) } else { @admit_visitors() }
  @crowd.read_signs(edit @signs, edit @rng)
  @traffic.tick(edit @crowd, @now)
  @serve_petitions()
  @wear.add_tick(@crowd)
  if @now % ticks_per_second == 0 { @chronicle.end_second(@wing_totals()) }
}

pub fn Palace.wing_totals(self) -> List<Int> {
  List.filled_by(wing_count, wing => news.count_lines(@crowd, wing, @now).lengths.sum())
}

// ## What a person can change

pub fn Palace.lay_carpet(edit self, from: Vec2, to: Vec2) {
  before = routes.survey(@carpets)
  @carpets.lay(from, to)
  @note_paths(before)
}

pub fn Palace.lift_carpet(edit self, from: Vec2, to: Vec2) {
  before = routes.survey(@carpets)
  @carpets.lift(from, to)
  @note_paths(before)
}

// A stroke may have changed nothing, as when it lays a carpet in the garden or lifts bare marble.
fn Palace.note_paths(edit self, floor_before: List<Footing>) {
  if routes.survey(@carpets) != floor_before { @is_rearranged = true }
  @traffic.replan(@carpets, @signs)
}

pub fn Palace.clear_wear(edit self) { @wear = Wear() }

pub type Refusal = not_in_court | too_many_signs | last_sign

pub fn can_stand_sign(at: Vec2) -> Bool { plan.is_in_court(at) and routes.is_open(at) }

// A new sign is blank until its first doves have come.
pub fn Palace.place_sign(edit self, near: Vec2) {
  claim succeeds == (can_stand_sign(plan.nearest_eighth(near)) and old @signs.size < most_signs)
  claim if fails { identical(self, old self) }

  // The new sign stands on the nearest eighth, and the others are as they were.
  spec others = old @signs.size
  claim if succeeds {
    @signs.size == others + 1
      and identical(@signs[others].at, plan.nearest_eighth(near))
      and every i in 0..others { identical(@signs[i], (old @signs)[i]) }
  }

  at = plan.nearest_eighth(near)
  if not can_stand_sign(at) { fail Refusal.not_in_court }
  if @signs.size == most_signs { fail Refusal.too_many_signs }

  @signs.push(news.new_sign(@signs_made, at, @crowd, @now))
  prove every standing in @signs { can_stand_sign(standing.at) }
  @signs_made += 1
  @is_rearranged = true
}

pub fn Palace.move_sign(edit self, id: Int, near: Vec2) {
  claim succeeds == can_stand_sign(plan.nearest_eighth(near))
  claim if fails { identical(self, old self) }

  // No sign is added or lost. This one is the same sign in its new place, and the others are as
  // they were.
  claim @signs.size == old @signs.size and @now == old @now
  claim every i, earlier in old @signs {
    if succeeds and earlier.id == id {
      identical(@signs[i].at, plan.nearest_eighth(near)) and @signs[i].is_same_sign_as(earlier)
    } else {
      identical(@signs[i], earlier)
    }
  }

  to = plan.nearest_eighth(near)
  if not can_stand_sign(to) { fail Refusal.not_in_court }
  index = @signs.find_where(sign => sign.id == id) else return
  if is_same_place(@signs[index].at, to) { return }
  @signs[index].move_to(to)
  @is_rearranged = true
  @traffic.replan(@carpets, @signs)
}

fn is_same_place(a: Vec2, b: Vec2) -> Bool {
  claim result == identical(a, b)

  a.x.bits() == b.x.bits() and a.y.bits() == b.y.bits()
}

pub fn Palace.remove_sign(edit self, id: Int) {
  claim fails == every sign in old @signs { sign.id == id or not sign.board.is_complete() }
  claim if fails {
    identical(self, old self)
  } else {
    every sign in @signs { sign.id != id }
  }

  // Every other sign stays up, with its news.
  claim every earlier in old @signs {
    earlier.id == id or any sign in @signs { identical(sign, earlier) }
  }

  index = @signs.find_where(sign => sign.id == id) else return
  if not @signs.any(sign => sign.id != id and sign.board.is_complete()) { fail Refusal.last_sign }
  @signs.remove(index)
  @is_rearranged = true
  @traffic.replan(@carpets, @signs)
}

// A stroke of a brush teaches the visitors that it passes over, and any gate too.
pub fn Palace.teach(edit self, habit: Habit, from: Vec2, to: Vec2) {
  claim @crowd.has_only_learned(habit, old @crowd)

  @crowd.teach(habit, at => brush.covers(at, from, to))
  for gate, edit lesson in @lessons {
    if brush.covers_gate(gate, from, to) { lesson = habit }
  }
}

pub fn Palace.teach_everyone(edit self, habit: Habit) {
  claim @crowd.has_only_learned(habit, old @crowd)

  @crowd.teach(habit, _ => true)
  @lessons.fill(habit)
}

// ## News

// How far each dove flies in a tick.
pub fn Settings.wingbeats(self) -> Size { @dove_speed * beats_per_tile / ticks_per_second }

fn Palace.spread_news(edit self) {
  claim @signs.size == old @signs.size and every i, sign in @signs {
    news.has_moved_on((old @signs)[i], sign, @crowd, @now, @settings.wingbeats())
  }

  readable_before = @readable_signs()
  for edit sign in @signs { news.carry(edit sign, @crowd, @now, @settings.wingbeats()) }
  if @readable_signs() != readable_before { @traffic.replan(@carpets, @signs) }
}

fn Palace.readable_signs(self) -> Int { @signs.count(sign => sign.board.is_complete()) }

// ## Visitors

fn Palace.admit_visitors(edit self) {
  claim identical(@crowd.lines, old @crowd.lines)
  claim every i, walker in @crowd.walkers {
    if i < old @crowd.walkers.size {
      identical(walker, (old @crowd.walkers)[i])
    } else {
      walker.id >= old @crowd.arrived and walker.decision is none
    }
  }

  for gate in 0..plan.gate_count {
    chance = arrivals.chance_at(gate, @settings.arrivals)
    for _ in 0..arrivals.tries_per_tick {
      has_room = @crowd.count_inside() < capacity
      if has_room and @rng.chance(chance) { @admit_at(gate) }
    }
  }
}

fn Palace.admit_at(edit self, gate: Gate) {
  proved require @crowd.count_inside() < capacity

  @crowd.admit(@lessons[gate], arrivals.draw_body(gate, edit @rng))
}

fn Palace.admit_guests(edit self, queue: [Guest]) {
  spec admitted = min(queue.size, capacity - (old @crowd).count_inside())

  claim identical(@crowd.lines, old @crowd.lines) and @crowd.served == old @crowd.served
  claim @crowd.arrived == old @crowd.arrived + admitted

  // They come in the order of the queue, each with the habit of its own gate.
  claim every i, walker in @crowd.walkers {
    place = i - old @crowd.walkers.size
    if place < 0 {
      identical(walker, (old @crowd.walkers)[i])
    } else {
      walker.id == old @crowd.arrived + place
        and walker.habit == @lessons[queue[place].gate]
        and identical(walker.body, queue[place].body)
        and walker.decision is none
    }
  }

  room = capacity - @crowd.count_inside()
  for guest in queue[..min(queue.size, room)] { @crowd.admit(@lessons[guest.gate], guest.body) }
}

// ## Clerks

fn Palace.serve_petitions(edit self) {
  claim @crowd.has_only_minds_of(old @crowd)

  @departures.retain(departure => @now - departure.served_at < departure_ticks)
  for counter in 0..counter_count {
    if @now < @busy_until[counter] { continue }
    Waiter { visitor, joined_at } = @crowd.serve(counter) else continue
    @departures.push(Departure { visitor, counter, waited: @now - joined_at, served_at: @now })
    @chronicle.note_service(visitor.habit, @now - joined_at)

    at_ease = @rng.between(quickest_service, slowest_service)
    alarm = min(@crowd.lines[counter].size, alarming_line)
    @busy_until[counter] = @now + at_ease * alarming_line / (alarming_line + alarm)
  }
}
