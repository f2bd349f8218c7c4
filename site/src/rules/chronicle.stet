// The last two minutes, a second at a time: how long each wing's lines were, and how long those who
// were served had waited.
import ./counters { Wing, wing_count }
import ./habits { Habit }

pub const seconds_kept = 120

// A habit's average wait is taken over this many seconds.
pub const seconds_averaged = 30

// `served` and `ticks_waited` have an item for each habit, and `waiting` has one for each wing.
data Second {
  served: List<Int> = [0, 0, 0],
  ticks_waited: List<Int> = [0, 0, 0],
  waiting: List<Int> = List.filled(wing_count, 0),
}

pub type Chronicle { past: List<Second> = [], current: Second = Second {} }

pub fn Chronicle.new() -> Chronicle { Chronicle {} }

pub fn Chronicle.note_service(edit self, habit: Habit, ticks_waited: Int) {
  @current.served[Int(habit)] += 1
  @current.ticks_waited[Int(habit)] += ticks_waited
}

pub fn Chronicle.end_second(edit self, waiting: List<Int>) {
  @past.push(Second { ..replace(edit @current, Second {}), waiting })
  if @past.size > seconds_kept { @past.remove(0) }
}

// In ticks. It's none if nobody with this habit has been served lately.
pub fn Chronicle.average_wait(self, habit: Habit) -> F64? {
  lately = @past[max(@past.size - seconds_averaged, 0)..]
  served = lately.sum(second => second.served[Int(habit)])
  if served == 0 { return none }
  F64(lately.sum(second => second.ticks_waited[Int(habit)])) / F64(served)
}

// How many were in a wing's lines at each second, oldest first.
pub fn Chronicle.waiting_in(self, wing: Wing) -> List<Int> {
  @past.map(second => second.waiting[wing])
}
