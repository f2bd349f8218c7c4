// What the crowd has done to the floor. For each habit and each tile, it counts the ticks that
// visitors have spent there, walking and waiting.
import ./crowd { Crowd }
import ./habits { Habit }
import ./plan

pub data Tracks { walked: List<Int>, waited: List<Int> }

pub type Wear { by_habit: List<Tracks> }
  claim @by_habit.size == Habit.all.size

pub fn Wear.new() -> Wear {
  unworn = List.filled(plan.tile_count, 0)
  Wear { by_habit: Habit.all.map(_ => Tracks { walked: unworn, waited: unworn }) }
}

pub fn Wear.of(self, habit: Habit) -> read Tracks { @by_habit[Int(habit)] }

pub fn Wear.add_tick(edit self, crowd: Crowd) {
  // Each tick in line adds one to the wear of that visitor's habit.
  claim every habit: Habit {
    @by_habit[Int(habit)].waited.sum()
      == (old @by_habit)[Int(habit)].waited.sum()
        + crowd.lines.sum(line => line.count(waiter => waiter.visitor.habit == habit))
  }

  for walker in crowd.walkers {
    @by_habit[Int(walker.habit)].walked[plan.tile_at(walker.body.at)] += 1
  }

  for line in crowd.lines {
    for waiter in line {
      @by_habit[Int(waiter.visitor.habit)].waited[plan.tile_at(waiter.visitor.body.at)] += 1
    }
  }
}
