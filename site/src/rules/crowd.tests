import shading { vec2 }
import ./habits { Reason }
import ./samples { bring_to_desks, sign_with_news }

// A sign at x = 2 that gives every line as 9 long, apart from one that's empty.
fn sign_naming(empty: Counter) -> Sign {
  sign_with_news(empty, vec2(2, 0), counter => if counter == empty { 0 } else { 9 })
}

fn body_at(x: F32) -> Body { Body { at: vec2(x, 0), was_at: vec2(x, 0) } }

// Trusters who stand at x = 0, 1, 2 and so on, in a counter's line.
fn line_of(length: Int, counter: Counter) -> Crowd {
  var crowd = Crowd(), signs: List<Sign> = [sign_naming(counter)], rng = random.new(1)
  for k in 0..length {
    crowd.admit(:trust, body_at(F32(k)))
    crowd.read_signs(edit signs, edit rng)
    crowd.join_line(0, k)
  }

  crowd
}

test "a line is served in the order that it was joined" {
  var crowd = line_of(3, 8)
  bring_to_desks(edit crowd)
  expect crowd.serve(7) is none
  expect crowd.serve(8)?.joined_at == 0 and crowd.serve(8)?.joined_at == 1
  expect crowd.headcount() == Headcount { arrived: 3, walking: 0, waiting: 1, served: 2 }
}

test "a clerk waits for the first in line, though the second is at the desk" {
  var crowd = line_of(2, 8)
  crowd.each_in_line((_, place, edit body) => body.at = plan.in_lane(8, 2 - F32(place)))
  expect crowd.serve(8) is none
  crowd.each_in_line((_, _, edit body) => body.at = plan.in_lane(8, 1.9))
  expect crowd.serve(8)?.joined_at == 0
}

test "the longest line is the first clockwise in a tie, and there's none if nobody is in line" {
  var crowd = Crowd(), rng = random.new(1)
  expect crowd.longest_line() is none
  for (counter, longest, length) in [(20, 20, 1), (34, 20, 1), (3, 3, 1), (34, 34, 2)] {
    var signs: List<Sign> = [sign_naming(counter)]
    crowd.admit(:trust, body_at(0))
    crowd.read_signs(edit signs, edit rng)
    crowd.join_line(0, 0)
    expect crowd.longest_line() == Line { counter: longest, length }
  }
}

test "a visitor who hasn't read a sign can't join a line" {
  var crowd = Crowd()
  crowd.admit(:trust, body_at(0))
  crowd.join_line(0, 0)
  expect crowd.headcount() == Headcount { arrived: 1, walking: 1 }
}

test "those who learn a new habit leave their line undecided, and the rest close up" {
  var crowd = line_of(5, 8)
  crowd.teach(:compare, at => 0.5 < at.x < 2.5)
  expect crowd.lines[8].map(waiter => waiter.visitor.id) == [0, 3, 4]
  expect crowd.walkers.map(walker => (walker.id, walker.habit, walker.counter()))
    == [(1, Habit.compare, none), (2, Habit.compare, none)]
}

test "teaching visitors the habit that they have changes nothing" {
  var crowd = line_of(5, 8)
  crowd.teach(:trust, _ => true)
  expect crowd == line_of(5, 8)
}

test "followers go where the last reader went, and the one after forty of them trusts the sign" {
  var crowd = Crowd(), signs: List<Sign> = [sign_naming(8)], rng = random.new(1)
  for habit in [Habit.follow, :compare] + List.filled(42, Habit.follow) + [Habit.compare, :follow] {
    crowd.admit(habit, body_at(0))
  }

  crowd.read_signs(edit signs, edit rng)
  chosen = crowd.walkers.filter_map(walker => walker.counter())
  (first, second) = (chosen[1], chosen[44])
  expect Set.of([8, first, second]).size == 3
  expect chosen == [8] + List.filled(41, first) + [8, 8, second, second]

  // The one who broke the procession leads the next.
  reasons = crowd.walkers.filter_map(walker => walker.decision?.choice.reason)
  expect reasons[41..44] == [:followed, :was_named, :followed]
}

test "every procession breaks after forty followers, and not just the first" {
  var crowd = Crowd(), signs: List<Sign> = [sign_naming(8)], rng = random.new(1)
  for _ in 0..83 { crowd.admit(:follow, body_at(0)) }
  crowd.read_signs(edit signs, edit rng)

  procession = [Reason.was_named] + List.filled(40, Reason.followed)
  expect crowd.walkers.filter_map(walker => walker.decision?.choice.reason)
    == procession + procession + [Reason.was_named]
}

test "a sign can be read from less than three tiles away" {
  readers = [-1.0, -0.9, 4.9, 5.0].map(x => Visitor(0, :trust, body_at(F32(x))))
  expect readers.map(reader => reader.can_read(sign_naming(3))) == [false, true, true, false]
}

test "a visitor reads each sign once, and never one that's still waiting for news" {
  var visitor = Visitor(0, :trust, body_at(0)), first = sign_naming(3), second = sign_naming(20)
  expect visitor.can_read(first) and not visitor.can_read(Sign(99, vec2(2, 0)))

  visitor.read(edit first, Pair { first: 0, second: 1 })
  expect visitor.counter() == 3 and not visitor.can_read(first) and visitor.can_read(second)

  visitor.read(edit second, Pair { first: 0, second: 1 })
  expect visitor.counter() == 20 and not visitor.can_read(first)
}
