// Helpers that the tests of the rules share.
import random
import shading { Vec2 }
import ./board { Board, Bulletin }
import ./counters { Counter, counter_count, counters_per_wing, wing_count }
import ./crowd { Crowd }
import ./habits { Habit }
import ./palace { Palace, Settings, ticks_per_second }
import ./plan
import ./signs { Sign }
import ./tally { Figures, Tally }
import ./trial { Trial }
import ./visitors { Body }

// ## Palaces

// A new palace. If there's a `habit`, every gate teaches it.
pub fn palace_with(arrivals: Size = 42, dove_speed: Size = 6, habit: Habit? = none) -> Palace {
  var palace = Palace(1)
  palace.settings = Settings { arrivals, dove_speed }
  if habit is some(lesson) { palace.teach_everyone(lesson) }
  palace
}

pub fn run_for(edit palace: Palace, seconds: Int) {
  for _ in 0..seconds * ticks_per_second { palace.tick() }
}

// Stands everyone who's in line at their desk, so that they can be served without a tick.
pub fn bring_to_desks(edit crowd: Crowd) {
  crowd.each_in_line((counter, _, edit body) => body.at = plan.in_lane(counter, 0.5))
}

// ## Signs

// A board that has heard from every wing. Each line is 9 long, apart from those that are listed.
pub fn board_showing(exceptions: [(Counter, Size)]) -> Board {
  var lengths: List<Size> = List.filled(counter_count, 9), board = Board()
  for (counter, length) in exceptions { lengths[counter] = length }
  for wing in 0..wing_count {
    first = counters.first_in(wing)
    board.post(Bulletin { wing, lengths: lengths[first..first + counters_per_wing], counted_at: 0 })
  }

  board
}

// A sign that has heard from every wing. Wing w was counted at tick 20 * w.
pub fn sign_with_news(id: Int, at: Vec2, length_of: fn(Counter) -> Size) -> Sign {
  var sign = Sign(id, at)
  for wing in 0..wing_count {
    lengths: List<Size> = List.filled_by(5, k => length_of(wing * 5 + k))
    sign.send_dove(Bulletin { wing, lengths, counted_at: 20 * wing })
  }

  sign.fly_doves(1_000_000)
  sign
}

// ## Trials

// The figures of a trial of this palace's design, as it is now.
pub fn figures_for(palace: Palace, ticks_at_a_time: Size = 1000) -> Figures {
  var trial = Trial(palace.design())
  loop {
    if trial.advance(ticks_at_a_time) is :over(figures) { return figures }
  }
}

// Counts a visitor who's alone in the palace. The times are in ticks.
pub fn add_visit(edit tally: Tally, habit: Habit, outside: Int = 0, walking: Int, in_line: Int) {
  var crowd = Crowd(), signs = Palace(1).signs, rng = random.new(1)
  tally.add_visitor(habit)
  for _ in 0..outside { tally.add_tick(crowd, [habit]) }
  crowd.admit(habit, Body { at: signs[0].at, was_at: signs[0].at })
  for _ in 0..walking { tally.add_tick(crowd, []) }
  crowd.read_signs(edit signs, edit rng)
  crowd.join_line(0, 0)
  for _ in 0..in_line { tally.add_tick(crowd, []) }
}

pub fn figures_of_three_visitors() -> Figures {
  var tally = Tally()
  add_visit(edit tally, :trust, walking: 10 * 20, in_line: 20 * 20)
  add_visit(edit tally, :trust, outside: 5 * 20, walking: 12 * 20, in_line: 31 * 20)
  add_visit(edit tally, :compare, walking: 17 * 20, in_line: 1 * 20)
  tally.figures()
}
