import ./samples { bring_to_desks, palace_with, run_for }

fn busiest_wing(palace: Palace) -> Int {
  totals = palace.wing_totals()
  totals.find(totals.max() else 0) else panic("there are always wings")
}

fn seconds_waited(palace: Palace, habit: Habit) -> F64 {
  (palace.chronicle.average_wait(habit) else panic("nobody was served")) / ticks_per_second
}

test "trusters slosh from wing to wing, and leave some wings empty meanwhile" {
  set_time_limit(2m)
  var palace = palace_with(habit: :trust), busiest = Set<Int>()
  run_for(edit palace, 30)
  for _ in 0..10 {
    run_for(edit palace, 10)
    totals = palace.wing_totals()
    expect totals.any(total => total > 200) and totals.any(total => total < 20)
    busiest.add(busiest_wing(palace))
  }

  expect busiest.size >= 5
  expect seconds_waited(palace, :trust) > 15.0
}

test "in a quiet palace, trusters reach every wing" {
  set_time_limit(5m)
  var palace = palace_with(arrivals: 20, dove_speed: 6, habit: :trust)
  var served = List.filled(wing_count, 0)
  for _ in 0..300 * ticks_per_second {
    palace.tick()
    for gone in palace.departures.filter(departure => departure.served_at == palace.now) {
      served[counters.wing_of(gone.counter)] += 1
    }
  }

  expect served.sum() == palace.crowd.served and served.sum() > 4000
  for count in served { expect count * 20 >= served.sum() }
}

test "in a busy palace, trusters stampede until one wing has over 600 waiting" {
  set_time_limit(5m)
  var palace = palace_with(arrivals: 42, dove_speed: 6, habit: :trust)
  while palace.now < 300 * ticks_per_second and palace.wing_totals().all(total => total <= 600) {
    palace.tick()
  }

  expect palace.wing_totals().any(total => total > 600)
}

test "comparers spread out evenly" {
  set_time_limit(2m)
  var palace = palace_with(habit: :compare)
  run_for(edit palace, 40)
  for _ in 0..6 {
    run_for(edit palace, 10)
    expect palace.crowd.lines.all(line => line.size < 40)
    expect palace.crowd.lines.count(line => not line.is_empty()) > counter_count / 2
  }

  expect seconds_waited(palace, :compare) < 8.0
}

test "a sign shows what a line really was when it was counted, a dove's flight ago" {
  set_time_limit(2m)
  var palace = Palace(2), history = List<List<Int>>()
  for _ in 0..40 * ticks_per_second {
    // Lines are counted at the start of a tick, so history[t - 1] is what was counted at tick t.
    history.push(palace.crowd.lines.map(line => line.size))
    palace.tick()
    for sign in palace.signs {
      for counter, length in sign.board.lengths {
        wing = counters.wing_of(counter)
        counted_at = sign.board.counted_at[wing] else panic("the board is incomplete")
        expect length == if counted_at < 1 { 0 } else { history[counted_at - 1][counter] }

        flight = (sign.at - plan.dovecote(wing)).length() / 6 * ticks_per_second
        expect flight - 1 <= F32(palace.now - counted_at) <= flight + news.ticks_between_doves + 1
      }
    }
  }

  expect palace.signs[1].board.lengths.any(length => length > 50)
}

test "a visitor decides on coming within three tiles of a sign, and never anywhere else" {
  var palace = Palace(2)
  for _ in 0..12 * ticks_per_second {
    before = Map.of(palace.crowd.walkers, walker => (walker.id, walker.decision))
    palace.tick()
    for walker in palace.crowd.walkers {
      is_near = palace.signs.any(sign => (sign.at - walker.body.was_at).length() < 3)
      if is_near { expect walker.decision is not none }
      if not is_near { expect walker.decision == (before.get(walker.id) else none) }
    }
  }
}

test "while the doves are grounded, nobody's choice depends on the real lines" {
  set_time_limit(2m)
  var busy = Palace(3)
  run_for(edit busy, 30)
  busy.settings.dove_speed = 0

  // Clerks draw random numbers too, so they're all kept busy for the two palaces to draw alike.
  busy.busy_until.fill(1_000_000)
  var emptied = copy busy
  bring_to_desks(edit emptied.crowd)
  for counter in 0..counter_count {
    while emptied.crowd.serve(counter) is not none {}
  }

  expect busy.crowd.served + 200 < emptied.crowd.served
  for _ in 0..200 {
    busy.admit_at(1)
    emptied.admit_at(1)
  }

  expect choices_at_signs(edit busy) == choices_at_signs(edit emptied)
}

// Stands every walker in front of a sign, each with one of the three habits, and has them read it.
fn choices_at_signs(edit palace: Palace) -> List<Counter?> {
  // They're taught outside the palace, in three groups, so that the lines are left as they are. A
  // change of habit makes them forget the signs that they've read.
  palace.crowd.each_walker((id, _, edit body) => body.at = vec2(F32(id % 3), -1))
  for habit in [Habit.trust, :compare] { palace.crowd.teach(habit, at => at.y < 0) }
  for k, habit in Habit.all { palace.crowd.teach(habit, at => at == vec2(F32(k), -1)) }

  palace.crowd.each_walker((_, _, edit body) => body.at = palace.signs[1].at)
  palace.spread_news()
  palace.crowd.read_signs(edit palace.signs, edit palace.rng)
  expect palace.crowd.walkers.all(walker => walker.counter() is not none)
  palace.crowd.walkers.map(walker => walker.counter())
}

test "once the gates shut, everyone who came is served, and nobody has gone through a wall" {
  set_time_limit(2m)
  var palace = Palace(4)
  run_for(edit palace, 25)
  palace.settings.arrivals = 0
  for _ in 0..120 {
    run_for(edit palace, 1)
    inside = palace.crowd.everyone()
    expect inside.all(visitor => routes.is_open(visitor.body.at))
    expect Set.of(inside.map(visitor => visitor.id)).size == palace.crowd.count_inside()
  }

  expect palace.crowd.served == palace.crowd.arrived and 950 < palace.crowd.arrived < 1150
}

test "the gates stay shut while the palace is full" {
  var palace = Palace(5)
  for _ in 0..3999 { palace.admit_at(0) }
  for _ in 0..10 { palace.admit_visitors() }
  expect palace.crowd.arrived == 4000
}

test "a queue comes in from its front as far as there's room, and nobody comes by chance" {
  var palace = Palace(5)
  for _ in 0..20 { palace.tick(queue: []) }
  expect palace.crowd.arrived == 0

  for _ in 0..3997 { palace.admit_at(0) }
  queue = [2, 1, 0, 1].map(gate => Guest {
    due: 1,
    gate,
    body: Body { at: plan.porch(gate), was_at: plan.porch(gate) },
  })

  palace.tick(queue: queue)
  expect palace.crowd.walkers[3997..].map(walker => (walker.id, walker.habit))
    == [(3997, :follow), (3998, :trust), (3999, :compare)]
}

test "a palace is full from the moment that 4,000 are inside, until fewer than 3,800 are" {
  set_time_limit(5m)
  var palace = palace_with(arrivals: 70, dove_speed: 1, habit: :trust), dips = 0
  run_for(edit palace, 45)
  expect not palace.crowd.is_full
  run_for(edit palace, 45)
  for _ in 0..300 * ticks_per_second {
    expect palace.crowd.is_full
    if palace.crowd.count_inside() < 4000 { dips += 1 }
    palace.tick()
  }

  expect dips > 100
  palace.settings.arrivals = 0
  while palace.crowd.count_inside() > 3810 {
    palace.tick()
    expect palace.crowd.is_full
  }

  // A tick may serve several, so the last few are served one at a time.
  longest = palace.crowd.longest_line() else panic("nobody is in line")
  bring_to_desks(edit palace.crowd)
  while palace.crowd.count_inside() >= 3800 {
    expect palace.crowd.is_full
    expect palace.crowd.serve(longest.counter) is not none
  }

  expect palace.crowd.count_inside() == 3799
  while palace.crowd.count_inside() < 4000 {
    expect not palace.crowd.is_full
    palace.admit_at(0)
  }

  expect palace.crowd.is_full
}

test "a palace is full though a clerk serves someone in the tick that fills it" {
  var palace = palace_with(habit: :trust)
  sign = palace.signs[1].at
  palace.crowd.admit(:trust, Body { at: sign, was_at: sign })
  palace.crowd.read_signs(edit palace.signs, edit palace.rng)
  palace.crowd.join_line(0, 0)
  bring_to_desks(edit palace.crowd)
  while palace.crowd.count_inside() < 3999 { palace.admit_at(0) }
  palace.settings.arrivals = 200
  palace.tick()
  expect (palace.crowd.arrived, palace.crowd.count_inside()) == (4000, 3999)
    and palace.crowd.is_full
}

test "each habit's wear adds up to the time that its visitors have waited" {
  set_time_limit(2m)
  var palace = Palace(6), waits = List.filled(3, 0)
  for _ in 0..45 * ticks_per_second {
    palace.tick()
    for gone in palace.departures.filter(departure => departure.served_at == palace.now) {
      waits[Int(gone.visitor.habit)] += gone.waited
    }
  }

  for line in palace.crowd.lines {
    for waiter in line {
      waits[Int(waiter.visitor.habit)] += palace.now + 1 - waiter.joined_at
    }
  }

  expect waits.all(ticks => ticks > 0)
  expect Habit.all.map(habit => palace.wear.of(habit).waited.sum()) == waits
}

test "a tick wears the tiles that visitors stand on, each in its own habit's record" {
  var palace = Palace(6)
  run_for(edit palace, 25)
  palace.clear_wear()
  palace.tick()
  waiters = palace.crowd.lines.flat_map(line => line.map(waiter => waiter.visitor))
  for habit in Habit.all {
    expect palace.wear.of(habit).walked == heads_by_tile(palace.crowd.walkers, habit)
    expect palace.wear.of(habit).waited == heads_by_tile(waiters, habit)
    expect waiters.any(waiter => waiter.habit == habit)
  }
}

fn heads_by_tile(visitors: [Visitor], habit: Habit) -> List<Int> {
  var heads = List.filled(plan.tile_count, 0)
  for visitor in visitors.filter(visitor => visitor.habit == habit) {
    heads[plan.tile_at(visitor.body.at)] += 1
  }

  heads
}

test "a habit's average wait is that of its visitors who were served in the last 30 seconds" {
  set_time_limit(2m)
  var palace = Palace(6), served = List<Departure>()
  run_for(edit palace, 20)
  for _ in 0..30 * ticks_per_second {
    palace.tick()
    served.extend(palace.departures.filter(departure => departure.served_at == palace.now))
  }

  for habit in Habit.all {
    waits = served.filter(gone => gone.visitor.habit == habit).map(gone => gone.waited)
    expect palace.chronicle.average_wait(habit) == F64(waits.sum()) / F64(waits.size)
  }
}

test "a clerk with a long line works at twice the pace, and no faster" {
  var palace = palace_with(habit: :trust)
  palace.settings.arrivals = 0
  sign = palace.signs[1].at
  for _ in 0..500 { palace.crowd.admit(:trust, Body { at: sign, was_at: sign }) }
  palace.crowd.read_signs(edit palace.signs, edit palace.rng)
  for _ in 0..500 { palace.crowd.join_line(0, 0) }
  bring_to_desks(edit palace.crowd)

  // At ease a petition takes from 11 to 23 ticks, and half of that is rounded down.
  var ticks_taken = Set<Int>()
  for _ in 0..200 {
    palace.serve_petitions()
    free_at = palace.busy_until[palace.signs[1].board.named]
    ticks_taken.add(free_at - palace.now)
    palace.now = free_at
  }

  expect palace.crowd.served == 200 and ticks_taken == Set.of([5, 6, 7, 8, 9, 10, 11])
}

test "when a brush empties the front of a line, the next visitor walks up before it's served" {
  set_time_limit(2m)
  var palace = palace_with(habit: :trust)
  run_for(edit palace, 30)
  counter = palace.crowd.lines.find_where(line => line.size > 80) else panic("there's no long line")
  palace.teach(:compare, plan.in_lane(counter, 0), plan.in_lane(counter, 8))

  desk = plan.in_lane(counter, 0)
  next = palace.crowd.lines[counter][0].visitor
  expect (next.body.at - desk).length() > 10
  for _ in 0..10 * ticks_per_second {
    if palace.crowd.find(next.id) is not none { palace.tick() }
  }

  gone = palace.departures.first_where(gone => gone.visitor.id == next.id) else panic("not served")
  expect (gone.visitor.body.at - desk).length() < 2
}

test "a stroke teaches each gate that it passes over, and no other" {
  var palace = Palace(7)
  palace.teach(:follow, plan.porch(0) - vec2(9, 0), plan.porch(0) + vec2(6, 0))
  expect palace.lessons == [:follow, :trust, :follow]
  palace.teach_everyone(:compare)
  expect palace.lessons == [:compare, :compare, :compare]
}

test "a brush over a gate teaches those who come through it later" {
  var palace = Palace(7)
  palace.teach(:follow, plan.porch(1), plan.porch(1))
  run_for(edit palace, 3)
  expect palace.lessons == [:compare, :follow, :follow]
  expect palace.crowd.walkers.size > 50
    and palace.crowd.walkers.all(walker => walker.habit != :trust)
}

test "a new sign is blank until its doves come, and then sends passers-by its own way" {
  var palace = palace_with(habit: :trust)
  palace.place_sign(vec2(52, 44))
  run_for(edit palace, 8)
  expect palace.signs[3].board.last_choice is none
  run_for(edit palace, 2)
  expect palace.signs[3].board.last_choice is not none
}

test "signs only stand in the court, and there are from one to eight of them" {
  var palace = Palace(8)
  for at in [plan.fountain, plan.in_lane(3, 5), vec2(-40, 900)] {
    expect palace.place_sign(at) fails Refusal.not_in_court
  }

  for k in 0..5 { palace.place_sign(vec2(30 + F32(k), 30)) }
  expect palace.place_sign(vec2(70, 30)) fails Refusal.too_many_signs
  run_for(edit palace, 15)
  for id in 0..7 { palace.remove_sign(id) }
  expect palace.remove_sign(7) fails Refusal.last_sign
}

test "newcomers pass a blank sign by, and the last sign with news stays up" {
  var palace = Palace(8)
  palace.settings.dove_speed = 1
  palace.place_sign(vec2(38, 53))
  palace.remove_sign(0)
  palace.remove_sign(2)
  expect palace.remove_sign(1) fails Refusal.last_sign

  run_for(edit palace, 25)
  expect not palace.signs[1].board.is_complete()
  expect palace.crowd.walkers.all(walker => walker.id > 300 or walker.counter() is not none)
}

test "a stroke that changes no path, or a sign that's refused, doesn't rearrange a palace" {
  var palace = Palace(8)
  (lawn, marble, carpet) = (vec2(8, 8), vec2(78, 53), plan.porch(1) - vec2(0, 4))
  palace.lay_carpet(lawn, lawn)
  palace.lay_carpet(carpet, carpet)
  palace.lift_carpet(marble, marble)
  palace.lift_carpet(plan.in_lane(3, 2), plan.in_lane(3, 8))
  expect palace.place_sign(plan.fountain) fails Refusal.not_in_court
  expect not palace.is_rearranged
}

test "a palace stays rearranged when a path or a sign is taken away again" {
  marble = vec2(78, 53)
  var with_path = Palace(8), with_sign = Palace(8), without_sign = Palace(8)
  with_path.lay_carpet(marble, marble)
  with_path.lift_carpet(marble, marble)
  with_sign.place_sign(marble)
  with_sign.remove_sign(3)
  without_sign.remove_sign(0)
  expect with_path.is_rearranged and with_sign.is_rearranged and without_sign.is_rearranged
}

test "a sign that's moved keeps its news and its procession, and nothing else is touched" {
  var palace = palace_with(habit: :follow)
  run_for(edit palace, 10)
  before = copy palace
  expect before.signs[1].board.procession > 0
  palace.move_sign(1, vec2(30, 25))
  expect palace.signs.map(sign => (sign.id, sign.at))
    == [(0, vec2(38, 51.5)), (1, vec2(30, 25)), (2, vec2(66, 51.5))]
  expect palace.signs[1].board == before.signs[1].board and palace.crowd == before.crowd
  expect palace.signs[0] == before.signs[0] and palace.signs[2] == before.signs[2]

  palace.move_sign(1, before.signs[1].at)
  expect palace.signs == before.signs and palace.is_rearranged
}

test "a move that's refused, goes nowhere or is of a sign that has gone changes nothing" {
  var palace = Palace(8)
  for at in [plan.fountain, plan.in_lane(3, 5), plan.porch(1), vec2(8, 8), vec2(-40, 900)] {
    expect palace.move_sign(1, at) fails Refusal.not_in_court
  }

  palace.move_sign(1, vec2(52, 51.5))
  palace.move_sign(3, vec2(30, 25))
  expect palace.signs == Palace(8).signs and not palace.is_rearranged
}

test "newcomers from every gate find the only sign in its new place, and are served" {
  set_time_limit(2m)
  var palace = Palace(8), habits_served = Set<Habit>()
  for id in [0, 2] { palace.remove_sign(id) }
  run_for(edit palace, 10)
  palace.move_sign(1, vec2(46, 35))
  first_newcomer = palace.crowd.arrived
  run_for(edit palace, 60)

  // Each gate teaches a habit of its own.
  for _ in 0..10 {
    run_for(edit palace, 1)
    for gone in palace.departures.filter(gone => gone.visitor.id >= first_newcomer) {
      habits_served.add(gone.visitor.habit)
    }
  }

  expect habits_served.size == 3
  expect palace.crowd.walkers.all(
    walker => walker.id + 1500 > palace.crowd.arrived or walker.counter() is not none
  )
}

test "a visitor doesn't read a sign again that's moved into its way" {
  var palace = Palace(8)
  at = lone_walk(edit palace, vec2(52, 52), 60)
  decision = palace.crowd.walkers[0].decision
  expect decision is not none and (at - vec2(52, 51.5)).length() > 6

  // By now the sign has later news, which a second reading would show.
  palace.move_sign(1, at)
  run_for(edit palace, 1)
  expect palace.crowd.walkers[0].decision == decision
}

// Where a visitor gets to, who starts with no decision in a palace whose gates are shut.
fn lone_walk(edit palace: Palace, from: Vec2, ticks: Int) -> Vec2 {
  palace.settings.arrivals = 0
  palace.crowd.admit(:trust, Body { at: from, was_at: from })
  for _ in 0..ticks { palace.tick() }
  palace.crowd.walkers[0].body.at
}

test "a visitor with no decision makes for a new sign once it has news" {
  var palace = Palace(8)
  palace.settings = Settings { arrivals: 0, dove_speed: 30 }
  palace.place_sign(vec2(30, 25))
  run_for(edit palace, 3)
  _ = lone_walk(edit palace, vec2(30, 31), 60)
  expect palace.signs[3].board.last_choice is not none
}

test "a visitor goes at a third of the speed where a carpet has been lifted" {
  start = vec2(52.5, 58.5)
  var carpeted = Palace(8), bare = Palace(8)
  bare.lift_carpet(vec2(52, 59), vec2(52, 50))
  on_carpet = (lone_walk(edit carpeted, start, 15) - start).length()
  on_marble = (lone_walk(edit bare, start, 15) - start).length()
  expect 2.9 < on_carpet / on_marble < 3.1
}

test "visitors take to a shortcut soon after it's laid" {
  var plain = palace_with(habit: :compare), cut = palace_with(habit: :compare)
  cut.lay_carpet(vec2(38, 51), vec2(20, 48))
  run_for(edit plain, 20)
  run_for(edit cut, 20)
  expect steps_across(cut, 28) > 100 and steps_across(plain, 28) == 0
}

// The steps that have been taken in one column of the court's south side.
fn steps_across(palace: Palace, x: F32) -> Int {
  List
    .filled_by(5, k => plan.tile_at(vec2(x, 48 + F32(k))))
    .sum(tile => palace.wear.of(:compare).walked[tile])
}
