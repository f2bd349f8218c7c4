// Draws the palace, from the floor up.
import browser
import gpu { Buffer }
import graphics { Frame, RenderPass }
import shading { Camera2d, Rgb, Vec2, black }
import ../rules/palace { Palace, ticks_per_second }
import ../rules/plan
import ../watching { Subject }
import ./court
import ./desks
import ./doves
import ./figures
import ./garden
import ./marks { Mark }
import ./pointing { Cursor }
import ./rugs { Rugs }
import ./signposts
import ./stage { Stage }
import ./wings

// The shaders' clock starts again each hour, before an F32 gets too coarse for a wingbeat.
const ticks_per_hour = 3600 * ticks_per_second

// How the palace is being looked at. Hiding the crowd leaves the carpets clear to read.
pub data Sight { camera: Camera2d, cursor: Cursor, hides_crowd: Bool }

// `blend` is how far this frame is between the last tick and the latest one.
pub fn draw(
  canvas: HTMLCanvasElement,
  sight: Sight,
  subject: Subject,
  palace: Palace,
  blend: F32,
  rugs: Rugs,
) {
  frame = Frame.new(canvas)
  stage = Stage {
    pixel: sight.camera.size.y / F32(frame.height),
    seconds: (F32(palace.now % ticks_per_hour) + blend) / ticks_per_second,
    thread_brightness: if sight.hides_crowd { 0.75 } else { 0.24 },
  }

  frame.render_to_screen(black, (edit pass) => {
    pass.camera = sight.camera
    pass.fill(pixel => ground_color(pixel.position_2d(), rugs, stage))
    draw_marks(edit pass, floor_marks(palace), stage)
    draw_desks(edit pass, palace, blend, stage)
    if not sight.hides_crowd { draw_crowd(edit pass, palace, blend, stage) }
    draw_marks(edit pass, pointing.spotlight(subject, palace, blend), stage)
    draw_marks(edit pass, raised_marks(palace, sight.cursor, stage), stage)
    if not sight.hides_crowd { draw_doves(edit pass, palace, blend, stage) }
  })
}

fn draw_doves(edit pass: RenderPass, palace: Palace, blend: F32, stage: Stage) {
  pass.draw_quads(
    Buffer.of(doves.in_palace(palace, blend)),
    :premultiplied,
    bird => bird.quad(),
    (pixel, bird) => bird.color_at(pixel.position_2d(), stage),
  )
}

fn draw_desks(edit pass: RenderPass, palace: Palace, blend: F32, stage: Stage) {
  pass.draw_quads(
    Buffer.of(desks.in_palace(palace, blend)),
    :premultiplied,
    desk => desk.quad(),
    (pixel, desk) => desk.color_at(pixel.position_2d(), stage),
  )
}

fn draw_crowd(edit pass: RenderPass, palace: Palace, blend: F32, stage: Stage) {
  pass.draw_quads(
    Buffer.of(figures.in_palace(palace, blend)),
    :premultiplied,
    figure => figure.quad(),
    (pixel, figure) => figure.color_at(pixel.position_2d(), stage),
  )
}

fn draw_marks(edit pass: RenderPass, all: [Mark], stage: Stage) {
  pass.draw_quads(
    Buffer.of(all),
    :premultiplied,
    mark => mark.quad(stage),
    (pixel, mark) => mark.color_at(pixel.position_2d(), stage),
  )
}

fn floor_marks(palace: Palace) -> List<Mark> {
  var all = List<Mark>()
  for sign in palace.signs { signposts.add_to_floor(edit all, sign) }
  all
}

fn raised_marks(palace: Palace, cursor: Cursor, stage: Stage) -> List<Mark> {
  var all = List<Mark>()
  for sign in palace.signs { signposts.add_lights(edit all, sign, stage.seconds) }
  for index in signposts.back_to_front(palace.places()) {
    signposts.add_board(edit all, palace.signs[index])
  }

  pointing.add_gates(edit all, palace, stage.seconds)
  pointing.add_cursor(edit all, cursor)
  all
}

fn ground_color(at: Vec2, rugs: Rugs, stage: Stage) -> Rgb {
  beyond = plan.outside_rooms(at)
  ground = if beyond > 0.5 {
    garden.color_at(at, beyond - 1, stage)
  } else {
    floor_color(at, rugs, stage)
  }

  court.with_walls(ground, at, beyond, stage)
}

fn floor_color(at: Vec2, rugs: Rugs, stage: Stage) -> Rgb {
  for hall in plan.halls {
    local = hall.local(at)
    if local.x.abs() < plan.wing_half_width and local.y < plan.wing_depth {
      return wings.color_at(hall, at, rugs, stage)
    }
  }

  carpeted = rugs.over_marble(court.marble(at, stage), at, stage)
  court.with_fountain(carpeted, at, stage) * court.light(at)
}
