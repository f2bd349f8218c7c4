// The visitors. Each habit has its own color of coat, and its own shape of hat.
import shading {
  Quad, Rgba, Vec2, fract, random, saturate, sin, smoothstep, srgb, transparent, vec2,
}
import ../rules/habits { Habit }
import ../rules/palace { Departure, Palace, departure_ticks }
import ../rules/plan { outside_box }
import ../rules/visitors { Visitor }
import ./stage { Stage, color_of, ink, over, paper }

const pale_skin = srgb(0xf6d7bd)
const dark_skin = srgb(0x8a5636)

// `at` is where its feet are. `look` is a random number that makes it a little unlike the others.
pub data Figure { at: Vec2, velocity: Vec2, habit: Habit, look: F32, opacity: F32 }

// `blend` is how far this frame is between the last tick and the latest one.
pub fn Figure.new(visitor: Visitor, blend: F32) -> Figure {
  body = visitor.body
  at = body.was_at.mix(body.at, blend)

  // A newcomer fades in as it crosses the porch.
  is_new = visitor.decision is none
  opacity: F32 = if is_new { smoothstep(1.2, 0.2, at.y - plan.porch(0).y) } else { 1 }
  Figure {
    at,
    velocity: body.at - body.was_at,
    habit: visitor.habit,
    look: random(visitor.id),
    opacity,
  }
}

// Someone who's been served slips past the desk, and fades away.
fn Figure.departing(departure: Departure, tick: F32) -> Figure {
  progress = saturate((tick - F32(departure.served_at)) / departure_ticks)
  inward = plan.hall_of(departure.counter).inward
  exit = plan.in_lane(departure.counter, -1.2) + inward.perpendicular() * 1.5
  figure = Figure(departure.visitor, 1)
  at = figure.at.mix(exit, progress)
  Figure { ..figure, at, velocity: inward * -0.15, opacity: smoothstep(1, 0.5, progress) }
}

// They're sorted so that those in front cover those behind.
pub fn in_palace(palace: Palace, blend: F32) -> List<Figure> {
  var figures = palace.crowd.walkers.map(walker => Figure(walker, blend))
  for line in palace.crowd.lines {
    for waiter in line { figures.push(Figure(waiter.visitor, blend)) }
  }

  tick = F32(palace.now) + blend
  for departure in palace.departures { figures.push(Figure.departing(departure, tick)) }
  figures.sort_by(figure => figure.at.y)
  figures
}

pub fn Figure.quad(self) -> Quad {
  Quad { center: @at + vec2(0.05, -0.45), across: vec2(0.62, 0), down: vec2(0, 0.85) }
}

// The color is premultiplied.
pub fn Figure.color_at(self, at: Vec2, stage: Stage) -> Rgba {
  // A walker hops, and leans the way that it's going. Someone in line only sways.
  haste = saturate(@velocity.length() * 6)
  step = sin(stage.seconds * (9 + @look * 3) + @look * 80)
  lean = @velocity.x * 0.9 + sin(stage.seconds * 1.1 + @look * 50) * 0.05 + step * haste * 0.08
  upright = (at - @at + vec2(0, step.abs() * haste * 0.11)) / (0.92 + @look * 0.16)
  spot = vec2(upright.x + upright.y * lean, upright.y)

  coat_color = color_of(@habit) * (0.75 + fract(@look * 17) * 0.35)
  skin = pale_skin.mix(dark_skin, fract(@look * 41))
  coat = outside_box(spot, vec2(0, -0.26), vec2(0.17 + spot.y * 0.24, 0.17)) - 0.13
  head = (spot - vec2(0, -0.66)).length() - 0.16
  eyes = vec2((spot.x - @velocity.x * 0.25).abs() - 0.06, spot.y + 0.65).length() - 0.022
  hat = outside_hat(@habit, spot - vec2(0, -0.74))
  petition = outside_box(spot, vec2(0.17, -0.3), vec2(0.05, 0.09))
  shadow = smoothstep(0.48, 0.2, ((at - @at - vec2(0.1, 0.03)) * vec2(1, 1.9)).length())

  var color = over(transparent, ink, shadow * 0.55)
  color = over(color, ink, stage.inside(min(coat, min(head, hat)) - 0.045) * 0.8)
  color = over(color, coat_color * (0.72 - spot.x * 1.1 - spot.y * 0.5), stage.inside(coat))
  color = over(color, paper * 0.8, stage.inside(petition) * stage.detail(0.2))
  color = over(color, skin * (0.85 - spot.x * 1.5), stage.inside(head))
  color =
    over(color, ink, stage.inside(eyes) * stage.detail(0.1) * smoothstep(-0.1, -0.05, @velocity.y))
  over(color, coat_color * (1.1 - spot.x * 1.5), stage.inside(hat)) * @opacity
}

// `spot` is measured from the middle of the hat's brim.
fn outside_hat(habit: Habit, spot: Vec2) -> F32 {
  match habit {
    :trust => max(spot.x.abs() * 0.9 - spot.y * 0.43 - 0.17, spot.y - 0.02)
    :compare => min(
      outside_box(spot, Vec2.zero(), vec2(0.25, 0.035)),
      outside_box(spot, vec2(0, -0.12), vec2(0.14, 0.12)),
    )
    :follow => max(spot.length() - 0.21, spot.y - 0.02)
  }
}
