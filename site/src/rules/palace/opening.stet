// The two ways that a palace opens: as usual, or from a design.
part of palace

pub fn Palace.new(seed: Int) -> Palace {
  prove every sign in first_signs { identical(sign.at, plan.nearest_eighth(sign.at)) }

  carpets = Carpets.star()
  Palace {
    now: 0,
    crowd: Crowd(),
    carpets,
    wear: Wear(),
    chronicle: Chronicle(),
    signs: first_signs,
    busy_until: List.filled(counter_count, 0),
    traffic: Traffic(carpets, first_signs),
    rng: random.new(seed),
  }
}

const first_signs: List<Sign> = signs_at_opening()

// The doves are already going round when the gates open, at tick 0.
fn signs_at_opening() -> List<Sign> {
  var signs = List.filled_by(plan.gate_count, gate => Sign(gate, usual_place(gate)))
  for now in 1 - 15 * ticks_per_second..=0 {
    for edit sign in signs { news.carry(edit sign, Crowd(), now, Settings {}.wingbeats()) }
  }

  signs
}

fn usual_place(gate: Gate) -> Vec2 { plan.nearest_eighth(plan.porch(gate) - vec2(0, 6)) }

pub fn usual_layout() -> Layout {
  Layout(Carpets.star(), List.filled_by(plan.gate_count, gate => usual_place(gate)))
}

// An empty palace of this design, whose doves have gone round until every sign can be read.
pub fn Palace.of(design: Design, seed: Int) -> Palace {
  claim result.crowd.arrived == 0 and result.crowd.served == 0
  claim identical(result.carpets, design.layout.carpets)
  claim result.lessons == design.lessons and result.settings == design.settings
  claim result.signs.size == design.layout.places.size and every i, sign in result.signs {
    identical(sign.at, design.layout.places[i]) and sign.board.is_complete()
  }

  claim result.is_rearranged == not design.layout.is_same_as(usual_layout())

  (layout, crowd) = (design.layout, Crowd())
  var signs = List.filled_by(layout.places.size, id => Sign(id, layout.places[id])), now = 0
  while not signs.all(sign => sign.board.is_complete()) {
    now += 1
    for edit sign in signs {
      news.carry(edit sign, crowd, now, design.settings.wingbeats())
    }
  }

  prove signs[0].board.is_complete()
  Palace {
    settings: design.settings,
    now,
    crowd,
    carpets: layout.carpets,
    wear: Wear(),
    chronicle: Chronicle(),
    signs,
    lessons: design.lessons,
    is_rearranged: not layout.is_same_as(usual_layout()),
    busy_until: List.filled(counter_count, 0),
    traffic: Traffic(layout.carpets, signs),
    signs_made: signs.size,
    rng: random.new(seed),
  }
}
