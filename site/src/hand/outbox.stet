// The palace only hears of deeds at the next frame, so they wait here. The hand can't wait for that
// to know what it has hold of, so this keeps track of where the signs stand too.
import shading { Vec2 }
import ../labels
import ../rules/palace { can_stand_sign }
import ../rules/signs { Sign }
import ../spots { SignPlace, Spot }
import ../tools { Deed, Tool }
import ./aim

var deeds: List<Deed> = []

// The signs of the last frame, with any moves since.
pub var known_signs: List<SignPlace> = []

// A move that will be refused is still sent, so that the person is told why.
pub fn send(deed: Deed) {
  @deeds.push(deed)
  if deed is :move(id, to) and can_stand_sign(to) {
    for edit known in @known_signs {
      if known.id == id { known.at = to }
    }
  }
}

// Uses any tool at one place.
pub fn dab(tool: Tool, at: Vec2) {
  match tool.paint {
    some(paint) => send(:stroke(paint, at, at))
    none => send(tool.tap(spot_at(at), at))
  }
}

pub fn take_deeds() -> List<Deed> { replace(edit @deeds, []) }

pub fn see_signs(signs: [Sign]) { @known_signs = spots.places_of(signs) }

// This measures the signs' words as they're showing now.
pub fn spot_at(at: Vec2) -> Spot {
  Spot { at, words: labels.measure(@known_signs, aim.viewpoint) }
}
