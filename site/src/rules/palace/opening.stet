// A palace opens as usual, or from a design. Either way its doves go round first, so that there's a
// sign to read. The two warm-ups differ on purpose, and each says why.
part of palace

pub fn Palace.new(seed: Int) -> Palace {
  // The prover sees only the numbers in a constant, so it has to be told that these were rounded.
  prove every sign in first_signs { identical(sign.at, plan.nearest_eighth(sign.at)) }

  empty_palace(Carpets.star(), first_signs, 0, seed)
}

const first_signs: List<Sign> = warm_up_usual_signs()

// The usual signs and the doves' first speed are known, so a fixed time is enough, and this is
// worked out as the page is built. It ends at tick 0, when the gates open.
fn warm_up_usual_signs() -> List<Sign> {
  var signs = List.filled_by(plan.gate_count, gate => Sign(gate, usual_place(gate)))
  for now in 1 - 15 * ticks_per_second..=0 {
    for edit sign in signs { news.carry(edit sign, Crowd(), now, Settings {}.wingbeats()) }
  }

  signs
}

fn usual_place(gate: Gate) -> Vec2 { plan.nearest_eighth(plan.porch(gate) - vec2(0, 6)) }

pub fn usual_layout() -> Layout {
  Layout(Carpets.star(), List.filled_by(plan.gate_count, gate => usual_place(gate)))
}

// An empty palace of this design, whose doves have gone round until every sign can be read.
pub fn Palace.of(design: Design, seed: Int) -> Palace {
  claim result.crowd.arrived == 0 and result.crowd.served == 0
  claim identical(result.carpets, design.layout.carpets)
  claim result.lessons == design.lessons and result.settings == design.settings
  claim result.signs.size == design.layout.places.size and every i, sign in result.signs {
    identical(sign.at, design.layout.places[i]) and sign.board.is_complete()
  }

  claim result.is_rearranged == not design.layout.is_same_as(usual_layout())

  // No fixed time would do here, since a design's doves may be slow and its signs far from a wing.
  // So the clock runs from 0, and the gates open at whichever tick the last sign is ready.
  (layout, crowd) = (design.layout, Crowd())
  var signs = List.filled_by(layout.places.size, id => Sign(id, layout.places[id])), now = 0
  while not signs.all(sign => sign.board.is_complete()) {
    now += 1
    for edit sign in signs {
      news.carry(edit sign, crowd, now, design.settings.wingbeats())
    }
  }

  var palace = empty_palace(layout.carpets, signs, now, seed)
  palace.settings = design.settings
  palace.lessons = design.lessons
  palace.is_rearranged = not layout.is_same_as(usual_layout())
  palace
}

fn empty_palace(carpets: Carpets, signs: [Sign], now: Int, seed: Int) -> Palace {
  proved require 1 <= signs.size <= most_signs and signs[0].board.is_complete()
  proved require every i, sign in signs {
    sign.id == i and can_stand_sign(sign.at) and plan.is_on_eighths(sign.at)
  }

  Palace {
    now,
    crowd: Crowd(),
    carpets,
    wear: Wear(),
    chronicle: Chronicle(),
    signs,
    busy_until: List.filled(counter_count, 0),
    traffic: Traffic(carpets, signs),
    signs_made: signs.size,
    rng: random.new(seed),
  }
}
