// A small map of a design's paths and signs.
import fields
import ./rules/design { Layout }
import ./rules/plan
import ./rules/routes { Footing }

// Each of these is an SVG path, measured in tiles.
pub data Sketch { floor: Text, carpets: Text, signs: Text, sign_count: Int }

pub Sketch is fields.Fields

pub fn Sketch.new(layout: Layout) -> Sketch {
  floor = routes.survey(layout.carpets)
  Sketch {
    floor: tiles_where(floor, footing => footing != :wall),
    carpets: tiles_where(floor, footing => footing is :carpet | :fringe),
    signs: layout.places.map(at => "M{F64(at.x).to_fixed(1)} {F64(at.y).to_fixed(1)}h0").join(""),
    sign_count: layout.places.size,
  }
}

// A rectangle for each run of such tiles. There's a wall at the end of every row.
fn tiles_where(floor: [Footing], is_drawn: fn(Footing) -> Bool) -> Text {
  var path = "", run = 0
  for tile, footing in floor {
    if is_drawn(footing) {
      run += 1
    } else if run > 0 {
      path.add("M{tile % plan.width - run} {tile / plan.width}h{run}v1h-{run}z")
      run = 0
    }
  }

  path
}

pub view SketchMap(sketch: Sketch) {
  <svg
    class="sketch"
    viewBox="0 0 {plan.width} {plan.height}"
    role="img"
    aria-label="A map of its paths and {sketch.sign_count.with_noun("sign", "signs")}"
  >
    <path class="sketch-floor" d={sketch.floor}/>
    <path class="sketch-carpets" d={sketch.carpets}/>
    <path class="sketch-signs" d={sketch.signs}/>
  </svg>
}
