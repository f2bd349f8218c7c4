// The tools that a person can pick up, and what each does to the palace.
import icons
import shading { Vec2 }
import ./rules/habits { Habit }
import ./rules/palace { Palace, Refusal, most_signs }
import ./spots { Spot, WordSizes }

pub table Tool | label: Str | key: Str | teaches: Habit? {
  look         | "Look"     | "1"      | none
  path         | "Path"     | "2"      | none
  lift         | "Lift"     | "3"      | none
  sign         | "Sign"     | "4"      | none
  trust        | "Trust"    | "5"      | :trust
  compare      | "Compare"  | "6"      | :compare
  follow       | "Follow"   | "7"      | :follow
}

// Whether a drag makes strokes as it goes.
pub fn Tool.draws(self) -> Bool { self is not :look | :sign }

pub table hint(tool: Tool) -> Str {
  :look    => "Tap a visitor or a sign for its story. Drag to move about, and scroll or pinch to zoom."
  :path    => "Drag to lay a carpet. Bare marble is three times as slow to cross."
  :lift    => "Drag to lift a carpet, and send the crowd another way."
  :sign    => "Tap to put up a sign or take one down, or drag one to move it. Passers-by think again at each one."
  :trust   => "Brush visitors or a gate, and they'll go wherever the sign says."
  :compare => "Brush visitors or a gate, and they'll compare two counters at random."
  :follow  => "Brush visitors or a gate, and they'll follow the person ahead."
}

pub table icon(tool: Tool) -> icons.Drawing {
  :look                         => icons.search
  :path                         => icons.route
  :lift                         => icons.eraser
  :sign                         => icons.signpost
  :trust or :compare or :follow => icons.brush
}

// A stroke that `carries` a sign has its id, and ends where that sign is to stand. Any other stroke
// of the Sign tool is a tap, which takes down the sign that it began on, or else puts one up where
// it ends. A tap has the signs' `words` as they were when it began.
pub data Stroke { tool: Tool, from: Vec2, to: Vec2, carries: Int? = none, words: WordSizes = Map() }

// The id of the sign that the stroke began on.
fn Stroke.sign_in(self, palace: Palace) -> Int? {
  @carries else Spot { at: @from, words: @words }.sign_in(palace)
}

pub fn Stroke.apply(self, edit palace: Palace) {
  // A stroke that begins on a sign never adds one, and no stroke moves or takes down a sign that it
  // didn't begin on.
  spec pressed = @sign_in(old palace)
  claim if pressed is not none { palace.signs.size <= (old palace).signs.size }
  claim every earlier in (old palace).signs {
    earlier.id == pressed or any sign in palace.signs { identical(sign, earlier) }
  }

  // Unless it's refused, a tap takes down the sign that it began on, or else adds one.
  claim if succeeds and @tool == :sign and @carries is none {
    if pressed is some(id) {
      every sign in palace.signs { sign.id != id }
    } else {
      palace.signs.size == (old palace).signs.size + 1
    }
  }

  match @tool {
    :look => {}
    :path => palace.lay_carpet(@from, @to)
    :lift => palace.lift_carpet(@from, @to)
    :sign if @carries is some(id) => palace.move_sign(id, @to)
    :sign if @sign_in(palace) is some(id) => palace.remove_sign(id)
    :sign => palace.place_sign(@to)
    :trust => palace.teach(:trust, @from, @to)
    :compare => palace.teach(:compare, @from, @to)
    :follow => palace.teach(:follow, @from, @to)
  }
}

pub fn explain(refusal: Refusal) -> Text {
  match refusal {
    :not_in_court => "A sign has to stand on the floor of the court."
    :too_many_signs => "The palace only has {most_signs} signs. Take one down first."
    :last_sign => "The visitors need at least one sign that has news."
  }
}
