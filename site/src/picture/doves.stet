// The doves. Each flies in a curve from its wing to the wing's bars on a sign.
import math { pi }
import shading { Quad, Rgba, Vec2, random, saturate, sin, smoothstep, transparent, vec2 }
import ../rules/counters
import ../rules/palace { Palace }
import ../rules/plan
import ../rules/signs { Dove, Sign }
import ./signposts
import ./stage { Stage, ink, over, paper, shadow_fall }

// `size` shrinks to 0 as a dove takes off and lands.
pub data Bird { at: Vec2, heading: Vec2, size: F32, phase: F32, is_shadow: Bool = false }

// The shadows come first, so that they're under every bird.
pub fn in_palace(palace: Palace, blend: F32) -> List<Bird> {
  var shadows = List<Bird>(), birds = List<Bird>()
  for sign in palace.signs {
    for dove in sign.doves {
      progress =
        saturate((F32(dove.flown) + F32(palace.settings.wingbeats()) * blend) / F32(dove.distance))
      bird = Bird(sign, dove, progress)
      birds.push(bird)
      shadows.push(Bird {
        ..bird,
        at: bird.at + shadow_fall * (sin(progress * pi) * 3),
        is_shadow: true,
      })
    }
  }

  shadows + birds
}

fn Bird.new(sign: Sign, dove: Dove, progress: F32) -> Bird {
  wing = dove.bulletin.wing
  from = plan.dovecote(wing)
  to = signposts.bar_foot(sign.at, counters.first_in(wing) + 2) - vec2(0, 1)
  luck = random(dove.bulletin.counted_at * 31 + sign.id)
  bend = from.mix(to, 0.5) + (to - from).perpendicular() * ((luck - 0.5) * 0.4)
  (early, late) = (from.mix(bend, progress), bend.mix(to, progress))
  Bird {
    at: early.mix(late, progress),
    heading: (late - early).normalize_or_zero(),
    size: 0.62 * smoothstep(-0.02, 0.05, min(progress, 1 - progress)),
    phase: luck * 60,
  }
}

pub fn Bird.quad(self) -> Quad { Quad.square(@at, @size * 1.3) }

// The color is premultiplied.
pub fn Bird.color_at(self, at: Vec2, stage: Stage) -> Rgba {
  // On the bird, x runs toward its beak and y runs out along either wing.
  spot = vec2((at - @at).dot(@heading), (at - @at).cross(@heading).abs()) / @size
  flap = sin(stage.seconds * 13 + @phase)
  out = spot.y / (0.78 + flap * 0.3)
  wing = max((spot.x - 0.05 - out * 0.35 + out * out * 0.6).abs() - 0.25 * (1 - out * out), out - 1)
  body = (spot * vec2(0.3, 1)).length() - 0.17
  tail = max(spot.y + spot.x * 0.45 + 0.08, -0.78 - spot.x)
  outside = min(min(wing, body), tail) * @size

  if @is_shadow {
    return over(transparent, ink, smoothstep(0.15, -0.1, outside) * 0.35)
  }

  over(transparent, paper * (0.9 - out * (0.2 - flap * 0.15)), stage.inside(outside))
}
