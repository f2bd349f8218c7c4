// Everyone who has come to the palace. Other modules can only move visitors between walking,
// waiting and served through these methods, so the rules here hold whatever they do. None of them
// lends a whole visitor, which could then be swapped for another.
import random { Rng }
import shading { Vec2 }
import ./counters { Counter, counter_count }
import ./habits { Habit, Pair }
import ./plan
import ./signs { Sign }
import ./visitors { Body, Mind, Visitor }

// The gates stay shut while this many visitors are inside.
pub const capacity = 4000

// Each visitor who's served lets another in, so a palace that has filled goes on counting as full
// until fewer than this many are inside.
const nearly_full = 3800

pub data Waiter { visitor: Visitor, joined_at: Int }

// Each counter has a line, whose first visitor is at the desk.
pub type Crowd {
  pub readonly arrived: Int = 0,
  pub readonly walkers: List<Visitor> = [],
  pub readonly lines: List<List<Waiter>>,
  pub readonly served: Int = 0,
  pub readonly is_full: Bool = false,
} where lines.size == counter_count
  // Arrivals always equal those walking, waiting and served.
  claim @arrived == @walkers.size + @lines.sum(line => line.size) + @served
  // Nobody stands in a line that they didn't choose.
  claim every counter, line in @lines {
    every waiter in line { waiter.visitor.counter() == counter }
  }
  // Nobody is in two places, and everyone inside has the id of someone who arrived.
  claim @arrived >= 0
  claim every walker in @walkers { walker.id < @arrived }
  claim every line in @lines {
    every waiter in line { waiter.visitor.id < @arrived }
  }
  claim every id: Int {
    count_with_id(@walkers, @lines, id) <= if 0 <= id < @arrived { 1 } else { 0 }
  }
  // Nobody's mind changes as they walk, join a line or are served.
  claim every pub method except [admit, read_signs, teach] { @has_only_minds_of(old self) }
  // Nobody jumps a line by shuffling along it.
  claim every pub method except [join_line, serve, teach] { @has_lines_of(old self) }
  // There's only one way to be served.
  claim every pub method except [serve] { @served == old @served }
  // The gates never hold anyone back unless the palace counts as full, and it doesn't with room to
  // spare.
  claim if @count_inside() >= 4000 { @is_full }
  claim if @count_inside() < 3800 { not @is_full }
  // Between the two, it stays as it was.
  claim every pub method {
    if 3800 <= @count_inside() < 4000 { @is_full == old @is_full }
  }

pub spec fn Crowd.has(self, mind: Mind) -> Bool {
  (any walker in @walkers { walker.mind() == mind }) or any line in @lines {
    any waiter in line { waiter.visitor.mind() == mind }
  }
}

pub spec fn Crowd.has_only_minds_of(self, earlier: Crowd) -> Bool {
  every mind: Mind {
    if @has(mind) { earlier.has(mind) }
  }
}

// The same visitors are in each line, in the same order.
spec fn Crowd.has_lines_of(self, earlier: Crowd) -> Bool {
  every counter, line in earlier.lines {
    @lines[counter].size == line.size and every place, waiter in line {
      @lines[counter][place].visitor.id == waiter.visitor.id
        and @lines[counter][place].joined_at == waiter.joined_at
    }
  }
}

// Anyone whose mind has changed now has this habit, and no decision.
pub spec fn Crowd.has_only_learned(self, habit: Habit, earlier: Crowd) -> Bool {
  every mind: Mind {
    if @has(mind) {
      earlier.has(mind) or (mind.habit == habit and mind.decision is none)
    }
  }
}

spec fn count_with_id(walkers: [Visitor], lines: [List<Waiter>], id: Int) -> Int {
  walkers.count(walker => walker.id == id)
    + lines.sum(line => line.count(waiter => waiter.visitor.id == id))
}

pub fn Crowd.new() -> Crowd { Crowd { lines: List.filled(counter_count, []) } }

pub fn Crowd.count_inside(self) -> Int {
  claim result == @walkers.size + @lines.sum(line => line.size)

  @arrived - @served
}

// The figures that the page shows.
pub data Headcount { arrived: Int = 0, walking: Int = 0, waiting: Int = 0, served: Int = 0 }

pub fn Crowd.headcount(self) -> Headcount {
  claim result.arrived == result.walking + result.waiting + result.served
  claim result.arrived == @arrived and result.served == @served and result.walking == @walkers.size

  waiting = @lines.sum(line => line.size)
  Headcount { arrived: @arrived, walking: @walkers.size, waiting, served: @served }
}

pub data Line { counter: Counter, length: Size }

// Of several that are equally long, this is the first clockwise from Tolls 1.
pub fn Crowd.longest_line(self) -> Line? {
  claim (result is none) == every line in @lines { line.size == 0 }
  claim if result is some(longest) {
    longest.length == @lines[longest.counter].size and every counter, line in @lines {
      if counter < longest.counter {
        line.size < longest.length
      } else {
        line.size <= longest.length
      }
    }
  }

  var longest = Line { counter: 0, length: 0 }
  for counter, line in @lines {
    if line.size > longest.length { longest = Line { counter, length: line.size } }
  }

  if longest.length == 0 { none } else { longest }
}

// Everyone who's still inside.
pub fn Crowd.everyone(self) -> List<Visitor> {
  @walkers + @lines.flat_map(line => line.map(waiter => waiter.visitor))
}

pub fn Crowd.find(self, id: Int) -> Visitor? {
  claim if result is some(found) { found.id == id and @has(found.mind()) }
  claim if result is none {
    every mind: Mind { mind.id != id or not @has(mind) }
  }

  for line in @lines {
    if line.first_where(waiter => waiter.visitor.id == id) is some(waiter) { return waiter.visitor }
  }

  @walkers.first_where(walker => walker.id == id)
}

pub fn Crowd.admit(edit self, habit: Habit, body: Body) {
  claim @arrived == old @arrived + 1 and @walkers.size == old @walkers.size + 1

  if @count_inside() + 1 >= capacity { @is_full = true }
  @walkers.push(Visitor(@arrived, habit, body))
  @arrived += 1
}

// A walker goes to the back of the line that it chose. The last walker takes over its index.
pub fn Crowd.join_line(edit self, index: Int, now: Int) {
  require 0 <= index < @walkers.size

  spec visitor = (old @walkers)[index]

  claim every counter, line in old @lines {
    if visitor.counter() == counter {
      identical(@lines[counter][..], line + [Waiter { visitor, joined_at: now }])
    } else {
      identical(@lines[counter], line)
    }
  }

  chosen = @walkers[index].counter() else return
  @lines[chosen].push(Waiter { visitor: @walkers.swap_remove(index), joined_at: now })
}

// Serves whoever is first in a counter's line. If a brush has taken those ahead of it, the clerk
// has to wait while it walks up.
pub fn Crowd.serve(edit self, counter: Counter) -> Waiter? {
  spec line = (old @lines)[counter]
  spec is_ready = line.size > 0 and plan.is_at_desk(line[0].visitor.body.at, counter)

  claim if not is_ready { result is none and identical(self, old self) }
  claim if is_ready {
    identical(result, some(line[0])) and @served == old @served + 1
  }

  claim if is_ready { identical(@lines[counter][..], line[1..]) }

  // Nobody is served from across the palace.
  claim if result is some(waiter) { plan.is_at_desk(waiter.visitor.body.at, counter) }

  first = try @lines[counter].first()
  if not plan.is_at_desk(first.visitor.body.at, counter) { return none }
  if @count_inside() - 1 < nearly_full { @is_full = false }
  @served += 1
  @lines[counter].remove(0)
}

// Each walker reads every sign that it can.
pub fn Crowd.read_signs(edit self, edit signs: List<Sign>, edit rng: Rng) {
  claim identical(@lines, old @lines) and @walkers.size == old @walkers.size
  claim every i, walker in @walkers {
    walker.mind() == (old @walkers)[i].mind()
      or (old @walkers)[i].may_come_to(walker.mind(), old signs)
  }

  claim signs.size == old signs.size
    and every i, sign in signs { sign.has_same_news((old signs)[i]) }

  // Nobody passes a sign by.
  claim every walker in @walkers {
    every sign in signs { not walker.can_read(sign) }
  }

  for edit walker in @walkers {
    for edit sign in signs {
      if walker.can_read(sign) { walker.read(edit sign, Pair.draw(edit rng)) }
    }
  }
}

// `move` is given a walker's id, the counter that it's bound for, and its body.
pub fn Crowd.each_walker(edit self, move: fn(Int, Counter?, edit Body)) {
  for edit walker in @walkers { move(walker.id, walker.counter(), edit walker.body) }
}

// `move` is given a counter, a place in its line, and the body that has that place.
pub fn Crowd.each_in_line(edit self, move: fn(Counter, Int, edit Body)) {
  for counter in 0..counter_count {
    for place in 0..@lines[counter].size {
      move(counter, place, edit @lines[counter][place].visitor.body)
    }
  }
}

// Teaches a habit to everyone who `is_reached`. Any who learn it in a line leave that line.
pub fn Crowd.teach(edit self, habit: Habit, is_reached: fn(Vec2) -> Bool) {
  claim @arrived == old @arrived and @served == old @served
  claim @has_only_learned(habit, old self)

  // Whoever is out of reach, or has the habit already, keeps their decision.
  claim every walker in old @walkers {
    if walker.habit == habit or not is_reached(walker.body.at) { @has(walker.mind()) }
  }

  // Just those who learn something leave their lines, and the rest keep their order.
  claim every counter, line in old @lines {
    identical(@lines[counter][..], line.filter(waiter => stays(waiter, habit, is_reached)))
  }

  // No walker that's reached is left with another habit.
  claim every walker in @walkers { walker.habit == habit or not is_reached(walker.body.at) }

  for counter in 0..counter_count {
    invariant every other, line in old @lines {
      if other < counter {
        identical(@lines[other][..], line.filter(waiter => stays(waiter, habit, is_reached)))
      } else {
        identical(@lines[other], line)
      }
    }

    spec before = @lines
    var place = 0
    while place < @lines[counter].size {
      invariant every other, line in before { other == counter or identical(@lines[other], line) }

      spec seen = before[counter].size - (@lines[counter].size - place)

      invariant 0 <= place <= @lines[counter].size <= before[counter].size
      invariant every k in place..@lines[counter].size {
        identical(@lines[counter][k], before[counter][seen + k - place])
      }

      invariant identical(
        @lines[counter][..place],
        before[counter][..seen].filter(waiter => stays(waiter, habit, is_reached)),
      )

      visitor = @lines[counter][place].visitor
      if visitor.habit != habit and is_reached(visitor.body.at) {
        @leave_line(counter, place)
      } else {
        place += 1
      }
    }
  }

  for edit walker in @walkers {
    if is_reached(walker.body.at) { walker.learn(habit) }
  }
}

spec fn stays(waiter: Waiter, habit: Habit, is_reached: fn(Vec2) -> Bool) -> Bool {
  waiter.visitor.habit == habit or not is_reached(waiter.visitor.body.at)
}

fn Crowd.leave_line(edit self, counter: Counter, place: Int) {
  @walkers.push(@lines[counter].remove(place).visitor)
}
