import shading { vec2 }
import ./palace { Palace, usual_layout }
import ./samples { run_for }

const marble = vec2(78, 53)

test "a design forgets the order in which its paths and signs were made" {
  places = [vec2(45, 35), vec2(59, 35), vec2(45, 33)]
  var forward = Palace(1), backward = Palace(2)
  for at in places {
    forward.place_sign(at)
    forward.lay_carpet(at, marble)
  }

  run_for(edit backward, 5)
  for at in places.reversed() {
    backward.lay_carpet(at, marble)
    backward.place_sign(at)
  }

  expect forward.design() == backward.design()
  expect forward.layout().places.map(at => (at.x, at.y))
    == [(38, 51.5), (45, 33), (45, 35), (52, 51.5), (59, 35), (66, 51.5)]
}

test "layouts are the same if they have the same floor and their signs stand in the same places" {
  var undone = Palace(1), with_path = Palace(1), with_sign = Palace(1), moved = Palace(1)
  undone.lay_carpet(marble, marble)
  undone.lift_carpet(marble, marble)
  undone.lay_carpet(vec2(8, 8), vec2(8, 8))
  undone.remove_sign(0)
  undone.place_sign(vec2(38, 51.5))
  expect undone.layout().is_same_as(usual_layout())

  with_path.lay_carpet(marble, marble)
  with_sign.place_sign(marble)
  moved.remove_sign(0)
  moved.place_sign(vec2(38, 51.4))
  for other in [with_path, with_sign, moved] {
    expect not other.layout().is_same_as(usual_layout())
  }
}

test "a palace of a design is empty, and opens as soon as its slowest dove has landed" {
  // The new sign is 86.33 tiles from Borders, whose first dove leaves at tick 30, and 82.39 from
  // Grievances, whose dove leaves at tick 36.
  (dove_speed, last_landing) = each((1, 30 + 1727), (6, 30 + 288), (30, 36 + 55))
  var mine = Palace(1)
  mine.settings = Settings { arrivals: 9, dove_speed }
  mine.teach(:follow, plan.porch(0), plan.porch(0))
  mine.lay_carpet(marble, marble)
  run_for(edit mine, 2)
  mine.place_sign(vec2(20, 55))
  expect not mine.signs[3].board.is_complete()

  built = Palace.of(mine.design(), 2)
  expect built.design() == mine.design() and built.crowd.arrived == 0
  expect built.signs.all(sign => sign.board.is_complete())
  expect built.now == last_landing
}

test "a palace of a design counts as rearranged unless its paths and signs are the usual ones" {
  var mine = Palace(1)
  mine.settings = Settings { arrivals: 9, dove_speed: 12 }
  mine.teach_everyone(:follow)
  mine.place_sign(marble)
  expect Palace.of(mine.design(), 2).is_rearranged
  mine.remove_sign(3)
  expect mine.is_rearranged and not Palace.of(mine.design(), 2).is_rearranged
  mine.lay_carpet(marble, marble)
  expect Palace.of(mine.design(), 2).is_rearranged
}

test "a palace of a design runs, and takes new signs" {
  var mine = Palace(1)
  mine.place_sign(marble)
  var built = Palace.of(mine.design(), 2)
  built.place_sign(vec2(30, 30))
  run_for(edit built, 20)
  expect built.signs.map(sign => sign.id) == [0, 1, 2, 3, 4]
  expect built.signs[4].board.is_complete() and built.crowd.served > 20
}
