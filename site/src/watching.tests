import test_tabs { css, wait }
import ./rules/habits { Choice, Habit, Pair, Reason }
import ./rules/plan
import ./rules/samples { run_for, sign_with_news }
import ./rules/visitors { Body }
import ./testing/input { tap }
import ./testing/looking { color_at }
import ./testing/opening { open_palace, redraw }
import ./world { World }

fn decided(reason: Reason) -> Decision {
  Decision {
    choice: Choice { picked: Reading { counter: 12, length: 3 }, reason },
    counted_at: 100,
  }
}

expect reasoning(decided(:was_named), 300)
  == "trusted a sign that named Pardons 3: 3 in line 10 s ago."

expect reasoning(decided(:followed), 300) == "followed the person ahead to Pardons 3."

expect reasoning(decided(:beat(Reading { counter: 0, length: 8 })), 300)
  == "compared Pardons 3 (3) with Tolls 1 (8), and took the first."

test "a story gives the figures that the sign held, and their age" {
  at = vec2(52, 50)
  var palace = Palace(1), sign = sign_with_news(0, at, counter => 50 - counter)
  palace.settings.arrivals = 0
  run_for(edit palace, 10)
  truth = "Now it has 0 in line, and 0 on the way."
  expect sign_story(sign, palace)
    == "By the doves' news, the shortest line is at Grievances 5: 16 in line 4 s ago. {truth}"

  for (habit, story) in [
    (Habit.trust, "trusted a sign that named Grievances 5: 16 in line 4 s ago."),
    (Habit.compare, "compared Pardons 3 (38) with Tolls 2 (49), and took the first."),
    (Habit.follow, "followed the person ahead to Pardons 3."),
  ] {
    var visitor = Visitor(7, habit, Body { at, was_at: at })
    visitor.read(edit sign, Pair { first: 1, second: 12 })
    expect visitor_story(visitor, palace) == "Visitor 7 {story} {truth}"
  }
}

test "a visitor's story runs from the gate to the desk" {
  var palace = Palace(1), subject = Subject.visitor(0), stories = List<Text>()
  run_for(edit palace, 1)
  for _ in 0..30 * ticks_per_second {
    stories.push(subject.story(palace))
    palace.tick()
    subject.keep_up(palace)
  }

  expect stories.any(story => story.ends_with("on the way."))
  expect subject.story(palace).starts_with("Visitor 0 was served at ")
}

test "a tap on empty floor picks nobody, and a sign that's gone has a stand-in" {
  var palace = Palace(1)
  run_for(edit palace, 1)
  expect subject_at(palace, Spot { at: vec2(25, 25), words: Map() }) is none
  palace.remove_sign(1)
  expect sign_with(palace, 1).id == 0
}

test "the page tells a sign's story and marks its beliefs, and then a tapped visitor's"
    with test_tabs {
  set_time_limit(8m)
  tab = open_palace()
  twin = World(1).palace
  named = twin.signs[1].board.named
  coming = twin.crowd.walkers.count(walker => walker.counter() == named)
  expect tab.has_text(css(".story"), "the shortest line is at {counter_name(named)}: empty")
  expect tab.has_text(
    css(".story"),
    "has {twin.crowd.lines[named].size} in line, and {coming} on the way.",
  )

  redraw(tab)
  counter =
    twin.signs[1].board.lengths.find_where(length => 20 < length < 50) else panic("no such line")
  believed_end = plan.in_lane(counter, F32(twin.signs[1].board.lengths[counter]) / 4 + 0.3)
  expect color_at(tab, believed_end).b > 200

  // This one is standing in a long line, whose desk the doves never fly over.
  visitor = twin.crowd.lines[9][30].visitor
  tab.click("Pause")
  tab.click("Look")
  tap(tab, visitor.body.at - vec2(0, 0.4))
  wait(300ms)
  redraw(tab)
  expect tab.has_text(css(".story"), "Visitor {visitor.id.with_commas()} ")
  expect tab.has_text(css(".story"), "It's now number 31 in line.")
  expect color_at(tab, plan.in_lane(9, -0.7) + vec2(0, 1.5)).b > 200
}
