import shading { vec2 }
import ./habits { Habit }
import ./plan
import ./samples { figures_for, palace_with, run_for }
import ./tally { Times }

test "the same crowd walks more if it compares, and takes less time in all" {
  set_time_limit(3m)
  (usual, comparing) = (figures_for(Palace(1)), figures_for(palace_with(habit: :compare)))
  expect 4750 <= usual.visitors <= 5350 and 300 <= usual.in_all <= 450
  expect comparing.visitors == usual.visitors and comparing.walking > usual.walking
  expect 180 <= comparing.in_all <= 230 and comparing.by_habit == [none, comparing.in_all, none]
}

test "with no carpet in the court, the same crowd walks more than twice as long" {
  set_time_limit(3m)
  var bare = Palace(1)
  for y in 0..plan.height by 2 { bare.lift_carpet(vec2(0, F32(y)), vec2(plan.width, F32(y))) }
  (usual, on_marble) = (figures_for(Palace(1)), figures_for(bare))
  expect on_marble.visitors == usual.visitors and on_marble.walking > 2 * usual.walking
}

test "a design gives the same figures whenever, and in whatever order, it was built" {
  set_time_limit(3m)

  // The last two signs can be read from the same spots, so one has to be read first.
  places = [vec2(46, 35), vec2(58, 35), vec2(51, 46), vec2(53, 46)]
  var hasty = palace_with(arrivals: 12, dove_speed: 1), patient = Palace(7)
  for at in places { hasty.place_sign(at) }
  hasty.lay_carpet(vec2(38, 51), vec2(20, 48))

  // This path is laid and lifted again, which leaves its mark on the carpets but not on the floor.
  patient.settings = hasty.settings
  patient.lay_carpet(vec2(78, 53), vec2(78, 53))
  patient.lift_carpet(vec2(78, 53), vec2(78, 53))
  patient.lay_carpet(vec2(38, 51), vec2(20, 48))
  for at in places.reversed() { patient.place_sign(at) }
  run_for(edit patient, 65)
  expect patient.signs.all(sign => sign.board.is_complete())
  expect figures_for(hasty) == figures_for(patient, ticks_at_a_time: 7)
}

// What `audit` saw of a trial.
data Audited { figures: Figures, most_inside: Int, most_outside: Int }

// Runs a trial, and checks its tally against books that follow each visitor from gate to desk.
fn audit(design: Design) -> Audited {
  guests = arrivals.guest_list(design.settings.arrivals)
  var trial = Trial(design), books = List.filled(3, Times {})
  var let_in_at = List<Int>(), served = Set<Int>()
  var now = 0, most_inside = 0, most_outside = 0, longest_line = 0
  while served.size < guests.size {
    // Those who are due come in the order of the list, as far as there's room.
    now += 1
    due = guests.partition_point(guest => guest.due <= now)
    while let_in_at.size < due and let_in_at.size - served.size < 4000 { let_in_at.push(now) }
    expect not trial.is_over()
    trial.tick()
    expect trial.palace.crowd.arrived == let_in_at.size

    for gone in trial.palace.departures.filter(gone => gone.served_at == trial.palace.now) {
      (id, habit) = (gone.visitor.id, gone.visitor.habit)
      expect not served.has(id) and habit == design.lessons[guests[id].gate]
      expect gone.visitor.body.pace == guests[id].body.pace
      served.add(id)
      edit times = books[Int(habit)]
      times.visitors += 1
      times.walking += now - gone.waited - let_in_at[id]
      times.waiting += let_in_at[id] - guests[id].due + gone.waited
    }

    most_inside = max(most_inside, let_in_at.size - served.size)
    most_outside = max(most_outside, due - let_in_at.size)
    for line in trial.palace.crowd.lines { longest_line = max(longest_line, line.size) }
  }

  :over(figures) = trial.advance(100) else panic("everyone has been served")
  expect Habit.all.map(habit => trial.tally.of(habit)) == books
  expect (figures.visitors, figures.longest_line) == (guests.size, longest_line)
  Audited { figures, most_inside, most_outside }
}

test "those who find the palace full wait outside, and everyone is served" {
  set_time_limit(15m)
  comparers = audit(palace_with(arrivals: 70, habit: :compare).design())
  followers = audit(palace_with(arrivals: 70, dove_speed: 1, habit: :follow).design())
  expect 8000 <= comparers.figures.visitors <= 8800
  expect followers.figures.visitors == comparers.figures.visitors
  expect followers.most_inside == 4000 and followers.most_outside > 100
}

type DoveSpeed = Int where 1 <= it <= 30

// A place in the court, or in the fountain.
data Spot { x: u8, y: u8 }

fn Spot.at(self) -> shading.Vec2 { vec2(19.01 + F32(@x) * 0.2587, 19.01 + F32(@y) * 0.145) }

test "any design's trial ends, with every visitor and every moment counted" (
  signs: [Spot; 6],
  taken_down: [Bool; 3],
  strokes: [(Bool, Spot, Spot); 4],
  lessons: [Habit; 3],
  dove_speed: DoveSpeed,
) {
  set_time_limit(5m)
  var palace = palace_with(arrivals: 2, dove_speed: 30)
  for spot in signs {
    palace.place_sign(spot.at()) catch _ {}
  }

  run_for(edit palace, 4)
  for id, is_taken_down in taken_down {
    if is_taken_down {
      palace.remove_sign(id) catch _ {}
    }
  }

  for (is_laid, from, to) in strokes {
    if is_laid {
      palace.lay_carpet(from.at(), to.at())
    } else {
      palace.lift_carpet(from.at(), to.at())
    }
  }

  for gate, habit in lessons { palace.teach(habit, plan.porch(gate), plan.porch(gate)) }
  palace.settings.dove_speed = dove_speed
  _ = audit(palace.design())
}
