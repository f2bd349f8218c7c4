// A trial's books: how many visitors of each habit have come, and how they've spent their time.
import ./crowd { Crowd }
import ./habits { Habit }
import ./palace { ticks_per_second }

// `walking` and `waiting` are in ticks, added up over the visitors.
pub data Times { visitors: Int = 0, walking: Int = 0, waiting: Int = 0 }

pub type Tally {
  by_habit: List<Times> = [Times {}, Times {}, Times {}],
  pub readonly longest_line: Int = 0,
} where by_habit.size == Habit.all.size
  claim @longest_line >= 0

pub fn Tally.new() -> Tally { Tally {} }

pub fn Tally.of(self, habit: Habit) -> Times { @by_habit[Int(habit)] }

// The totals, for claims.
pub spec fn Tally.visitors(self) -> Int { @by_habit.sum(times => times.visitors) }

pub spec fn Tally.walking(self) -> Int { @by_habit.sum(times => times.walking) }

pub spec fn Tally.waiting(self) -> Int { @by_habit.sum(times => times.waiting) }

fn Tally.total(self) -> Times {
  Times {
    visitors: @by_habit.sum(times => times.visitors),
    walking: @by_habit.sum(times => times.walking),
    waiting: @by_habit.sum(times => times.waiting),
  }
}

pub fn Tally.add_visitor(edit self, habit: Habit) {
  claim @visitors() == old @visitors() + 1
  claim @walking() == old @walking() and @waiting() == old @waiting()
  claim @longest_line == old @longest_line and every other: Habit {
    before = (old self).of(other)
    @of(other).visitors == before.visitors + (if other == habit { 1 } else { 0 })
      and @of(other).walking == before.walking
      and @of(other).waiting == before.waiting
  }

  @by_habit[Int(habit)].visitors += 1
}

// `outside` has the habit of each visitor who's held at a gate.
pub fn Tally.add_tick(edit self, crowd: Crowd, outside: [Habit]) {
  // Each visitor's tick goes to its own habit, as walking or else as waiting.
  claim every habit: Habit {
    before = (old self).of(habit)
    @of(habit).visitors == before.visitors
      and @of(habit).walking == before.walking + walking_with(habit, crowd)
      and @of(habit).waiting == before.waiting + waiting_with(habit, crowd, outside)
  }

  claim @visitors() == old @visitors() and @walking() == old @walking() + crowd.walkers.size
  claim @waiting() == old @waiting() + crowd.lines.sum(line => line.size) + outside.size

  claim @longest_line >= old @longest_line
    and every line in crowd.lines { line.size <= @longest_line }
  claim @longest_line == old @longest_line or any line in crowd.lines { line.size == @longest_line }

  @add_habits_tick(:trust, crowd, outside)
  @add_habits_tick(:compare, crowd, outside)
  @add_habits_tick(:follow, crowd, outside)
  if crowd.longest_line() is some(line) { @longest_line = max(@longest_line, line.length) }
  proof everyone_has_a_habit(crowd, outside)
}

fn Tally.add_habits_tick(edit self, habit: Habit, crowd: Crowd, outside: [Habit]) {
  edit times = @by_habit[Int(habit)]
  times.walking += crowd.walkers.count(walker => walker.habit == habit)
  times.waiting += crowd.lines.sum(line => line.count(waiter => waiter.visitor.habit == habit))
  times.waiting += outside.count(held => held == habit)
}

spec fn walking_with(habit: Habit, crowd: Crowd) -> Int {
  crowd.walkers.count(walker => walker.habit == habit)
}

spec fn waiting_with(habit: Habit, crowd: Crowd, outside: [Habit]) -> Int {
  crowd.lines.sum(line => line.count(waiter => waiter.visitor.habit == habit))
    + outside.count(held => held == habit)
}

proof fn everyone_has_a_habit(crowd: Crowd, outside: [Habit]) {
  claim walking_with(:trust, crowd) + walking_with(:compare, crowd) + walking_with(:follow, crowd)
    == crowd.walkers.size
  claim waiting_with(:trust, crowd, outside)
      + waiting_with(:compare, crowd, outside)
      + waiting_with(:follow, crowd, outside)
    == crowd.lines.sum(line => line.size) + outside.size
}

// The times are averages, in tenths of a second. `by_habit` has each habit's time in all, which is
// none if nobody had that habit.
pub data Figures {
  visitors: Int,
  longest_line: Int,
  walking: Int,
  waiting: Int,
  in_all: Int,
  by_habit: List<Int?>,
}

pub fn Tally.figures(self) -> Figures {
  require @total().visitors > 0

  claim result.visitors == @visitors() and result.longest_line == @longest_line
  claim is_average(result.walking, @walking(), @visitors())
  claim is_average(result.waiting, @waiting(), @visitors())
  claim is_average(result.in_all, @walking() + @waiting(), @visitors())
  claim every habit: Habit {
    times = @of(habit)
    match result.by_habit[Int(habit)] {
      some(tenths) => is_average(tenths, times.walking + times.waiting, times.visitors)
      none => times.visitors <= 0
    }
  }

  total = @total()
  Figures {
    visitors: total.visitors,
    longest_line: @longest_line,
    walking: average(total.walking, total.visitors),
    waiting: average(total.waiting, total.visitors),
    in_all: average(total.walking + total.waiting, total.visitors),
    by_habit: Habit.all.map(habit => @of(habit).in_all()),
  }
}

fn Times.in_all(self) -> Int? {
  if @visitors > 0 { average(@walking + @waiting, @visitors) } else { none }
}

// A tenth of a second is two ticks, so the true average is within a tick of this, and a half has
// gone up.
spec fn is_average(tenths: Int, ticks: Int, visitors: Int) -> Bool {
  (2 * tenths - 1) * visitors <= ticks < (2 * tenths + 1) * visitors
}

const ticks_per_tenth = ticks_per_second / 10

fn average(ticks: Int, visitors: Int) -> Int {
  proved require visitors > 0

  claim is_average(result, ticks, visitors)

  (ticks + visitors * ticks_per_tenth / 2).floor_div(visitors * ticks_per_tenth)
}
