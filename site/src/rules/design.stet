// All that a person chooses about a palace, with nothing of what has happened in it.
import shading { Vec2 }
import ./carpets { Carpets }
import ./habits { Habit }
import ./palace { Settings, can_stand_sign, most_signs }
import ./plan
import ./routes

// The paths, and the signs' places.
pub type Layout { pub readonly carpets: Carpets, pub readonly places: List<Vec2> }
  claim 1 <= @places.size <= most_signs
  claim every at in @places { can_stand_sign(at) and plan.is_on_eighths(at) }

// A visitor who's in reach of two signs reads them in order. So the places are sorted, and the
// order in which the signs were put up is forgotten.
pub fn Layout.new(carpets: Carpets, places: List<Vec2>) -> Layout {
  proved require 1 <= places.size <= most_signs
  proved require every at in places { can_stand_sign(at) and plan.is_on_eighths(at) }

  claim identical(result.carpets, carpets) and is_permutation(result.places, places)

  Layout { carpets, places: places.sorted_by(at => (at.x, at.y)) }
}

// Carpets may be drawn a little differently, and still be the same to walk on.
pub fn Layout.is_same_as(self, other: Layout) -> Bool {
  @places == other.places and routes.survey(@carpets) == routes.survey(other.carpets)
}

// `lessons` has each gate's habit. With doves that didn't fly, no sign could ever be read.
pub data Design { layout: Layout, lessons: List<Habit>, settings: Settings }
  where lessons.size == plan.gate_count and settings.dove_speed > 0
