// The counters. A clerk stamps each petition, dozes when there are none, and goes red in the face
// as the line grows.
import shading { Quad, Rgba, Vec2, saturate, sin, smoothstep, srgb, transparent, vec2 }
import ../rules/counters { counter_count }
import ../rules/palace { Palace, alarming_line, departure_ticks }
import ../rules/plan { outside_box }
import ./stage { Stage, glow, gold, ink, lamplight, over, paper }

const mahogany = srgb(0x7a4a2c)
const baize = srgb(0x1f6b4c)
const robe = srgb(0x2a2440)
const calm_face = srgb(0xe8bf9c)
const flushed_face = srgb(0xf0483a)

// `since_stamp` runs from 0 to 1 after each petition, and stays at 1 while the clerk is idle.
// `alarm` runs from 0 to 1 as the line grows.
pub data Desk { at: Vec2, inward: Vec2, since_stamp: F32 = 1, alarm: F32 }

pub fn in_palace(palace: Palace, blend: F32) -> List<Desk> {
  var desks = List.filled_by(counter_count, counter => Desk {
    at: plan.in_lane(counter, -0.5),
    inward: plan.hall_of(counter).inward,
    alarm: saturate(F32(palace.crowd.lines[counter].size) / alarming_line),
  })

  for departure in palace.departures {
    ticks = F32(palace.now - departure.served_at) + blend
    desks[departure.counter].since_stamp = saturate(ticks / departure_ticks)
  }

  desks
}

pub fn Desk.quad(self) -> Quad { Quad.square(@at, 2) }

// The color is premultiplied.
pub fn Desk.color_at(self, at: Vec2, stage: Stage) -> Rgba {
  // On the desk, x runs along it and y runs toward the line.
  spot = vec2((at - @at).dot(@inward.perpendicular()), (at - @at).dot(@inward))
  top = outside_box(spot, Vec2.zero(), vec2(0.95, 0.32)) - 0.1
  thump = smoothstep(0.35, 0, @since_stamp)
  pile = outside_box(spot, vec2(0.62, 0), vec2(0.1, 0.14) + @alarm * 0.13)

  var color = over(transparent, ink, smoothstep(0.35, -0.1, top) * 0.6)
  color = over(color, mahogany, stage.inside(top))
  color = over(color, baize, stage.inside(top + 0.14))
  color = over(color, paper * 0.8, stage.inside(pile))
  color = over(color, gold * 2, stage.inside((spot - vec2(-0.7, 0)).length() - 0.15))
  color = over(
    color,
    paper,
    stage.inside(outside_box(spot, Vec2.zero(), vec2(0.17, 0.2))) * (1 - @since_stamp),
  )
  color = @with_clerk(color, at - @at + @inward * (0.95 - thump * 0.22), stage)

  flash = glow(spot, 0.8) * smoothstep(2, 1, spot.length()) * thump
  color + lamplight.with_alpha(0) * (flash * 0.7)
}

// `spot` is measured from the clerk's chest.
fn Desk.with_clerk(self, below: Rgba, spot: Vec2, stage: Stage) -> Rgba {
  nod = smoothstep(0.9, 1, @since_stamp) * (0.1 + sin(stage.seconds * 1.5 + @at.x + @at.y) * 0.04)
  head = spot - vec2(sin(stage.seconds * 25) * @alarm * 0.03 + nod, nod - 0.28)
  wig = min(head.length() - 0.3, (vec2(head.x.abs(), head.y) - vec2(0.25, 0.17)).length() - 0.14)
  face = (head - vec2(0, 0.07)).length() - 0.19

  robed = over(below, robe, stage.inside(((spot - vec2(0, 0.14)) * vec2(1, 1.2)).length() - 0.46))
  over(
    over(robed, paper * 0.85, stage.inside(wig)),
    calm_face.mix(flushed_face, @alarm),
    stage.inside(face),
  )
}
