// The rules hold whatever a person does. audit.tests checks them at every tick.
import random { Rng }
import ./audit { Audit, Meddling, Place }
import ./habits { Habit }

test "whatever a person does, the rules hold and everyone is served" (meddlings: [Meddling; 6]) {
  set_time_limit(5m)
  var audit = Audit(9)
  audit.set_arrivals(3)
  for meddling in meddlings {
    audit.run_for(3)
    audit.meddle(meddling)
  }

  audit.serve_everyone(240)
}

// The nearest place to a tile that a `Place` can name.
fn tile(x: Int, y: Int) -> Place { Place { x: u8((x + 10) * 2), y: u8((y + 10) * 3) } }

test "the rules hold when every tool is used in a stampede" {
  set_time_limit(5m)
  var audit = Audit(2)
  audit.meddle(:teach_everyone(:trust))
  audit.run_for(30)

  // The wings have to differ, or a dove could carry the wrong one's counts unnoticed.
  totals = audit.palace.wing_totals()
  expect totals.has(0) and totals.any(total => total > 100)

  for meddling in [
    Meddling.place_sign(tile(52, 44)),
    :set_dove_speed(1),
    :teach(:compare, tile(5, 28), tile(100, 28)),
    :place_sign(tile(50, 55)),  // Newcomers can read this one as they appear, and the next with it.
    :set_dove_speed(30),
    :remove_sign(0),
    :lift(tile(52, 55), tile(52, 20)),
    :clear_wear,
    :teach_everyone(:follow),
    :set_dove_speed(4),
    :lay(tile(20, 50), tile(84, 22)),
    :teach_everyone(:compare),
  ] {
    audit.meddle(meddling)
    audit.run_for(3)
  }

  audit.serve_everyone(240)
  expect audit.longest_line > 100 and audit.brushed_out_of_line > 500
  expect audit.palace.signs.map(sign => sign.id) == [1, 2, 3, 4]
}

// A run takes seconds, so this has a few seeds in place of generated inputs. With 12, over a
// thousand end up in one line.
test "the rules hold when the gates are wide open and tools are used at random" {
  set_time_limit(5m)
  seed = each(0, 1, 2, 3, 4, 12, 19)
  var audit = Audit(seed), rng = random.new(seed)
  audit.set_arrivals(70)
  audit.run_for(25)
  for _ in 0..20 {
    audit.meddle(draw_meddling(edit rng))
    audit.run_for(2)
  }

  // They might all be in one line, whose hurried clerk takes up to 0.6 s over each.
  audit.serve_everyone(240 + audit.palace.crowd.everyone().size * 6 / 10)
  expect audit.longest_line > 100 and audit.brushed_out_of_line > 0
  if seed == 12 { expect audit.longest_line > 1000 }
}

test "the rules hold when signs are moved about in a crowd, between uses of the other tools" {
  set_time_limit(5m)
  seed = each(0, 1, 2)
  var audit = Audit(seed), rng = random.new(seed)
  audit.run_for(15)
  for _ in 0..20 {
    audit.meddle(draw_meddling(edit rng))
    for _ in 0..2 {
      audit.meddle(:move_sign(u8(rng.below(8)), tile(rng.between(17, 87), rng.between(17, 58))))
      audit.run_for(rng.below(2))
    }
  }

  audit.serve_everyone(240 + audit.palace.crowd.everyone().size * 6 / 10)
}

fn draw_meddling(edit rng: Rng) -> Meddling {
  (from, to) = (tile(rng.below(104), rng.below(60)), tile(rng.below(104), rng.below(60)))
  habit = Habit.all[rng.below(3)]
  match rng.below(12) {
    0 => :lay(from, to)
    1 => :lift(from, to)
    2 | 3 | 4 => :place_sign(tile(rng.between(19, 85), rng.between(19, 56)))
    5 => :remove_sign(u8(rng.below(8)))
    6 | 7 => :teach(habit, from, to)
    8 => :teach_everyone(habit)
    9 | 10 => :set_dove_speed(rng.between(1, 30))
    else => :clear_wear
  }
}
