// Runs a palace while a person meddles with it, and checks the README's rules after every tick and
// every change. The auditor keeps its own books, and never asks the palace what it should expect.
import shading { Vec2, vec2 }
import ./carpets
import ./counters { Wing, counters_per_wing, wing_count }
import ./crowd { Crowd }
import ./habits { Habit }
import ./palace { Palace, ticks_per_second }
import ./plan
import ./routes
import ./signs { Sign }
import ./visitors { Visitor }

// A wing's lines at one tick. `odometer` is how far a dove that never landed would have flown by
// then, in thousandths of a tile.
data Count { wing: Wing, lengths: List<Int>, tick: Int, odometer: Int }

// `sent` has every count that has set off for each sign, and `heard` has the latest that has
// reached it from each wing. `read` has each visitor's signs since it last changed its habit.
// `waited` has each habit's ticks in line, in the waits that are over.
pub type Audit {
  pub readonly palace: Palace,
  pub readonly longest_line: Int = 0,
  pub readonly brushed_out_of_line: Int = 0,
  odometer: Int = 0,
  sent: Map<Int, List<Count>> = Map(),
  heard: Map<(Int, Int), Count> = Map(),
  read: Map<Int, List<Int>> = Map(),
  waited: List<Int> = [0, 0, 0],
  mended_at: Int = 0,
}

pub fn Audit.new(seed: Int) -> Audit {
  var audit = Audit { palace: Palace(seed) }
  for tick in -299..=0 { audit.send_doves(tick) }
  audit.land_doves()
  audit.check_signs()
  audit
}

pub fn Audit.run_for(edit self, seconds: Int) {
  for _ in 0..seconds * ticks_per_second {
    before = copy @palace.crowd
    @send_doves(@palace.now + 1)
    @land_doves()
    @palace.tick()
    @check_signs()
    @check_visitors(before)
    @check_joining()
    @longest_line = max(@longest_line, @palace.crowd.lines.map(line => line.size).max() else 0)
    for gone in @palace.departures.filter(departure => departure.served_at == @palace.now) {
      expect (gone.visitor.body.at - plan.in_lane(gone.counter, 0)).length() < 2
      waiter = before.lines[gone.counter].first()
      expect gone.waited == if waiter is some(first) { @palace.now - first.joined_at } else { 0 }
      @end_wait(gone.visitor.habit, @palace.now - gone.waited, @palace.now - 1)
    }
  }

  @check_wear()
}

// ## News

fn Audit.count(self, wing: Wing, tick: Int) -> Count {
  lines = @palace.crowd.lines[wing * counters_per_wing..(wing + 1) * counters_per_wing]
  Count { wing, lengths: lines.map(line => Int(line.size)), tick, odometer: @odometer }
}

// A wing sends its doves every 42 ticks, six ticks after the wing before it.
fn Audit.send_doves(edit self, tick: Int) {
  @odometer += @palace.settings.dove_speed * 1000 / ticks_per_second
  if tick.floor_mod(6) != 0 { return }
  count = @count(tick.floor_mod(42) / 6, tick)
  for sign in @palace.signs { @sent.get_or_insert(sign.id, []).push(count) }
}

// A count reaches a sign in the first tick when it has had time to fly to where the sign then
// stands.
fn Audit.land_doves(edit self) {
  for sign in @palace.signs {
    for wing in 0..wing_count {
      distance = ((sign.at - plan.dovecote(wing)).length() * 1000).to_int() else panic("too far")
      latest = @sent[sign.id].last_where(
        count => count.wing == wing and @odometer - count.odometer >= distance
      )

      count = latest else continue
      if @heard.get((sign.id, wing)) is some(known) and known.tick > count.tick { continue }
      @heard[(sign.id, wing)] = count
    }
  }
}

// A sign has the latest count from each wing that has reached it.
fn Audit.check_signs(self) {
  for sign in @palace.signs {
    for wing in 0..wing_count {
      latest = @heard.get((sign.id, wing))
      expect sign.board.counted_at[wing] == latest?.tick
      if latest is some(count) {
        expect count.lengths == List.filled_by(5, k => Int(sign.board.lengths[wing * 5 + k]))
      }
    }
  }
}

// ## Visitors

fn Audit.check_visitors(edit self, before: Crowd) {
  decisions = Map.of(before.everyone(), visitor => (visitor.id, visitor.decision))
  walked = Set.of(before.walkers.map(walker => walker.id))
  for visitor in @palace.crowd.everyone() {
    // No wall is less than a tile thick.
    expect routes.is_open(visitor.body.at) and (visitor.body.at - visitor.body.was_at).length() < 1

    is_walking = walked.has(visitor.id) or visitor.id >= before.arrived
    if is_walking and @pass_signs(visitor) is some(index) {
      check_decision(visitor, @palace.signs[index])
    } else {
      expect visitor.decision == (decisions.get(visitor.id) else none)
    }
  }
}

// Notes the signs that a walker should have read in this tick, and returns the last one's index.
fn Audit.pass_signs(edit self, walker: Visitor) -> Int? {
  var last: Int? = none
  for index, sign in @palace.signs {
    if (sign.at - walker.body.was_at).length_squared() >= 9 { continue }
    edit read = @read.get_or_insert(walker.id, [])
    if read.has(sign.id) or sign.board.counted_at.has(none) { continue }
    read.push(sign.id)
    last = index
  }

  last
}

fn check_decision(visitor: Visitor, sign: Sign) {
  decision = visitor.decision else panic("visitor {visitor.id} passed a sign by")
  (picked, lengths) = (decision.choice.picked, sign.board.lengths)
  expect picked.length == lengths[picked.counter]
  expect sign.board.counted_at[picked.counter / 5] == decision.counted_at
  match decision.choice.reason {
    :was_named => {
      expect visitor.habit != :compare and lengths.min() == picked.length
    }
    :beat(other) => {
      expect visitor.habit == :compare and other.counter != picked.counter
      expect picked.length <= other.length and other.length == lengths[other.counter]
    }
    :followed => { expect visitor.habit == :follow }
  }
}

// Four stand on each tile of a line, and a walker joins within a step or two of its end.
fn Audit.check_joining(self) {
  for counter, line in @palace.crowd.lines {
    if line.last() is some(last) and last.joined_at == @palace.now {
      expect (last.visitor.body.at - plan.in_lane(counter, 0)).length() < F32(line.size) / 4 + 3
    }
  }
}

// ## Wear

// The wait ran from one of these ticks to the other, and both count.
fn Audit.end_wait(edit self, habit: Habit, first: Int, last: Int) {
  @waited[Int(habit)] += @ticks_since_mending(first, last)
}

fn Audit.ticks_since_mending(self, first: Int, last: Int) -> Int {
  last - max(first - 1, @mended_at)
}

fn Audit.check_wear(self) {
  var waited = copy @waited
  for line in @palace.crowd.lines {
    for waiter in line {
      waited[Int(waiter.visitor.habit)] += @ticks_since_mending(waiter.joined_at, @palace.now)
    }
  }

  expect Habit.all.map(habit => @palace.wear.of(habit).waited.sum()) == waited
}

// ## Meddling

// Places reach a little way beyond the palace.
pub data Place { x: u8, y: u8 }

fn Place.at(self) -> Vec2 { vec2(F32(@x) / 2 - 10, F32(@y) / 3 - 10) }

// This is the range of the page's slider.
type DoveSpeed = Int where 1 <= it <= 30

pub type Meddling =
  | lay(Place, Place)
  | lift(Place, Place)
  | place_sign(Place)
  | move_sign(u8, Place)
  | remove_sign(u8)
  | teach(Habit, Place, Place)
  | teach_everyone(Habit)
  | set_dove_speed(DoveSpeed)
  | clear_wear

pub fn Audit.set_arrivals(edit self, per_second: Size) { @palace.settings.arrivals = per_second }

pub fn Audit.meddle(edit self, meddling: Meddling) {
  before = copy @palace
  @apply(meddling) catch _ { expect @palace.signs == before.signs }

  @check_lessons(before.crowd, meddling)
  @check_signs()
  @check_wear()
}

fn Audit.apply(edit self, meddling: Meddling) {
  match meddling {
    :lay(from, to) => @palace.lay_carpet(from.at(), to.at())
    :lift(from, to) => @palace.lift_carpet(from.at(), to.at())
    :place_sign(place) => {
      @palace.place_sign(place.at())
      id = @palace.signs[@palace.signs.size - 1].id
      expect not @sent.has(id)
      @sent[id] = List.filled_by(wing_count, wing => @count(wing, @palace.now))
    }
    :move_sign(index, place) => {
      var places = @palace.signs.map(sign => (sign.id, sign.at))
      edit moved = places[Int(index) % places.size]
      moved.1 = (place.at() * 8).map(F32.round) / 8
      @palace.move_sign(moved.0, place.at())
      expect @palace.signs.map(sign => (sign.id, sign.at)) == places
    }
    :remove_sign(index) => @palace.remove_sign(@palace.signs[Int(index) % @palace.signs.size].id)
    :teach(habit, from, to) => @palace.teach(habit, from.at(), to.at())
    :teach_everyone(habit) => @palace.teach_everyone(habit)
    :set_dove_speed(speed) => @palace.settings.dove_speed = speed
    :clear_wear => {
      @palace.clear_wear()
      (@waited, @mended_at) = ([0, 0, 0], @palace.now)
    }
  }
}

// Whoever learns a new habit forgets its decision and leaves its line, and nobody else changes.
fn Audit.check_lessons(edit self, before: Crowd, meddling: Meddling) {
  after = Map.of(@palace.crowd.everyone(), visitor => (visitor.id, visitor))
  expect after.size == before.arrived - before.served
  for visitor in before.everyone() {
    if new_habit(visitor, meddling) is some(habit) {
      expect after[visitor.id] == Visitor(visitor.id, habit, visitor.body)
      @read[visitor.id] = []
    } else {
      expect after[visitor.id] == visitor
    }
  }

  for counter, line in before.lines {
    expect @palace.crowd.lines[counter]
      == line.filter(waiter => new_habit(waiter.visitor, meddling) is none)
    for waiter in line.filter(waiter => new_habit(waiter.visitor, meddling) is not none) {
      @end_wait(waiter.visitor.habit, waiter.joined_at, @palace.now)
      @brushed_out_of_line += 1
    }
  }
}

fn new_habit(visitor: Visitor, meddling: Meddling) -> Habit? {
  match meddling {
    :teach_everyone(habit) if habit != visitor.habit => habit
    :teach(habit, from, to)
      if habit != visitor.habit
        and carpets.distance_to_stroke(visitor.body.at, from.at(), to.at()) < 3.5 => habit
    else => none
  }
}

// Shuts the gates, and runs until the palace is empty.
pub fn Audit.serve_everyone(edit self, within_seconds: Int) {
  @set_arrivals(0)
  for _ in 0..within_seconds {
    if @palace.crowd.served < @palace.crowd.arrived { @run_for(1) }
  }

  expect @palace.crowd.served == @palace.crowd.arrived and @palace.crowd.arrived > 0
}
