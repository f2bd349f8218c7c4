// The words that are laid over the picture: each wing's name, and what each sign says.
import page
import shading { Vec2, vec2 }
import ./lens { Lens }
import ./picture/signposts
import ./rules/counters
import ./rules/palace { Palace, ticks_per_second }
import ./rules/plan
import ./rules/signs { Sign }
import ./spots { SignPlace, WordSizes }

pub type Kind = wing | sign

// A sign's label has that sign's id.
pub data Label { kind: Kind, at: Vec2, title: Text, detail: Text, sign: Int? = none }

pub fn in_palace(palace: Palace) -> List<Label> {
  var labels = List<Label>()
  for wing, waiting in palace.wing_totals() {
    labels.push(Label {
      kind: :wing,
      at: nameplate(wing),
      title: counters.wing_name(wing),
      detail: "{waiting}",
    })
  }

  labels + palace.signs.map(sign => of_sign(sign, palace.now))
}

// A wing's name hangs on its northern wall.
fn nameplate(wing: counters.Wing) -> Vec2 {
  hall = plan.halls[wing]
  if hall.inward.y > 0 { return hall.point(0, -0.3) }
  hall.point(0, plan.wing_depth / 2) - vec2(0, plan.wing_half_width + 0.3)
}

fn of_sign(sign: Sign, now: Int) -> Label {
  at = signposts.words_base(sign.at)
  named = sign.board.named
  counted_at = sign.board.counted_at[counters.wing_of(named)]
  if sign.board.is_complete() and counted_at is some(tick) {
    detail = describe_line(sign.board.lengths[named], now - tick)
    return Label { kind: :sign, at, title: counters.counter_name(named), detail, sign: sign.id }
  }

  Label { kind: :sign, at, title: "No news yet", detail: "doves are coming", sign: sign.id }
}

pub fn describe_line(length: Int, ticks_ago: Int) -> Text {
  state = if length == 0 { "empty" } else { "{length} in line" }
  "{state} {ticks_ago / ticks_per_second} s ago"
}

expect describe_line(0, 219) == "empty 10 s ago"
expect describe_line(4, 20) == "4 in line 1 s ago"

pub view Labels(labels: [Label], lens: Lens) {
  <div class="labels" style.font-size="{lens.tile_pixels().clamp(7.0, 16.0)}px">
    for index, label in labels key index {
      (x, y) = lens.pixel_of(label.at)
      <p
        class="label-{label.kind.name}"
        data-sign={label.sign}
        style.left="{x}px"
        style.top="{y}px"
      >
        <b>{label.title}</b> " " <span>{label.detail}</span>
      </p>
    }
  </div>
}

// The words of these signs, as they're showing now.
pub fn measure(signs: [SignPlace], lens: Lens) -> WordSizes {
  var sizes = WordSizes()
  for sign in signs {
    box = page.rect(".labels [data-sign='{sign.id}']") else continue
    sizes[sign.id] = vec2(F32(box.width), F32(box.height)) / F32(lens.tile_pixels())
  }

  sizes
}
