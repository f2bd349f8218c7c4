// A trial's books: how many visitors of each habit have come, and how they've spent their time.
import ./crowd { Crowd }
import ./habits { Habit }
import ./palace { ticks_per_second }

// `walking` and `waiting` are in ticks, added up over the visitors.
pub data Times { visitors: Int = 0, walking: Int = 0, waiting: Int = 0 }

pub type Tally {
  by_habit: List<Times> = [Times {}, Times {}, Times {}],
  pub readonly longest_line: Int = 0,
} where by_habit.size == Habit.all.size

pub fn Tally.new() -> Tally { Tally {} }

pub fn Tally.of(self, habit: Habit) -> Times { @by_habit[Int(habit)] }

pub fn Tally.total(self) -> Times {
  (trust, compare, follow) = (@of(:trust), @of(:compare), @of(:follow))
  Times {
    visitors: trust.visitors + compare.visitors + follow.visitors,
    walking: trust.walking + compare.walking + follow.walking,
    waiting: trust.waiting + compare.waiting + follow.waiting,
  }
}

pub fn Tally.add_visitor(edit self, habit: Habit) {
  claim @longest_line == old @longest_line and every other: Habit {
    before = (old self).of(other)
    @of(other).visitors == before.visitors + (if other == habit { 1 } else { 0 })
      and @of(other).walking == before.walking
      and @of(other).waiting == before.waiting
  }

  @by_habit[Int(habit)].visitors += 1
}

// `outside` has the habit of each visitor who's held at a gate.
pub fn Tally.add_tick(edit self, crowd: Crowd, outside: [Habit]) {
  // Each visitor's tick goes to its own habit, as walking or else as waiting.
  claim every habit: Habit {
    before = (old self).of(habit)
    @of(habit).visitors == before.visitors
      and @of(habit).walking == before.walking + crowd.walkers.count(one => one.habit == habit)
      and @of(habit).waiting
        == before.waiting
          + crowd.lines.sum(line => line.count(waiter => waiter.visitor.habit == habit))
          + outside.count(held => held == habit)
  }

  claim @total().walking == (old self).total().walking + crowd.walkers.size
  claim @total().waiting
    == (old self).total().waiting + crowd.lines.sum(line => line.size) + outside.size

  claim @longest_line >= old @longest_line
    and every line in crowd.lines { line.size <= @longest_line }
  claim @longest_line == old @longest_line or any line in crowd.lines { line.size == @longest_line }

  for walker in crowd.walkers { @by_habit[Int(walker.habit)].walking += 1 }
  for line in crowd.lines {
    for waiter in line { @by_habit[Int(waiter.visitor.habit)].waiting += 1 }
  }

  for habit in outside { @by_habit[Int(habit)].waiting += 1 }
  if crowd.longest_line() is some(line) { @longest_line = max(@longest_line, line.length) }
}

// The times are averages, in tenths of a second. `by_habit` has each habit's time in all, which is
// none if nobody had that habit.
pub data Figures {
  visitors: Int,
  longest_line: Int,
  walking: Int,
  waiting: Int,
  in_all: Int,
  by_habit: List<Int?>,
}

pub fn Tally.figures(self) -> Figures {
  require @total().visitors > 0

  spec all = @total()
  claim result.visitors == all.visitors and result.longest_line == @longest_line
  claim is_average(result.walking, all.walking, all.visitors)
  claim is_average(result.waiting, all.waiting, all.visitors)
  claim is_average(result.in_all, all.walking + all.waiting, all.visitors)
  claim every habit: Habit {
    times = @of(habit)
    match result.by_habit[Int(habit)] {
      some(tenths) => is_average(tenths, times.walking + times.waiting, times.visitors)
      none => times.visitors <= 0
    }
  }

  total = @total()
  Figures {
    visitors: total.visitors,
    longest_line: @longest_line,
    walking: average(total.walking, total.visitors),
    waiting: average(total.waiting, total.visitors),
    in_all: average(total.walking + total.waiting, total.visitors),
    by_habit: Habit.all.map(habit => @of(habit).in_all()),
  }
}

fn Times.in_all(self) -> Int? {
  if @visitors > 0 { average(@walking + @waiting, @visitors) } else { none }
}

// A tenth of a second is two ticks, so the true average is within a tick of this, and a half has
// gone up.
spec fn is_average(tenths: Int, ticks: Int, visitors: Int) -> Bool {
  (2 * tenths - 1) * visitors <= ticks < (2 * tenths + 1) * visitors
}

const ticks_per_tenth = ticks_per_second / 10

fn average(ticks: Int, visitors: Int) -> Int {
  proved require visitors > 0

  claim is_average(result, ticks, visitors)

  (ticks + visitors * ticks_per_tenth / 2).floor_div(visitors * ticks_per_tenth)
}
