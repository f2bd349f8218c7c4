// The tools that a person can pick up, and what each does to the palace.
import icons
import shading { Vec2 }
import ./rules/habits { Habit }
import ./rules/palace { Palace, Refusal, most_signs }
import ./spots { Spot }

pub table Tool | label: Str | key: Str | paint: Paint? {
  look         | "Look"     | "1"      | none
  path         | "Path"     | "2"      | :carpet
  lift         | "Lift"     | "3"      | :marble
  sign         | "Sign"     | "4"      | none
  trust        | "Trust"    | "5"      | :habit(:trust)
  compare      | "Compare"  | "6"      | :habit(:compare)
  follow       | "Follow"   | "7"      | :habit(:follow)
}

// What a tool leaves behind as it's dragged. Look and Sign have none, and act when they're let go.
pub type Paint = carpet | marble | habit(Habit)

pub fn Tool.teaches(self) -> Habit? {
  if @paint is some(:habit(habit)) { habit } else { none }
}

pub table hint(tool: Tool) -> Str {
  :look    => "Tap a visitor or a sign for its story. Drag to move about, and scroll or pinch to zoom."
  :path    => "Drag to lay a carpet. Bare marble is three times as slow to cross."
  :lift    => "Drag to lift a carpet, and send the crowd another way."
  :sign    => "Tap to put up a sign or take one down, or drag one to move it. Passers-by think again at each one."
  :trust   => "Brush visitors or a gate, and they'll go wherever the sign says."
  :compare => "Brush visitors or a gate, and they'll compare two counters at random."
  :follow  => "Brush visitors or a gate, and they'll follow the person ahead."
}

pub table icon(tool: Tool) -> icons.Drawing {
  :look                         => icons.search
  :path                         => icons.route
  :lift                         => icons.eraser
  :sign                         => icons.signpost
  :trust or :compare or :follow => icons.brush
}

// One use of a tool. A `tap` is the Sign tool's, and takes down the sign that it began on, or else
// puts one up where it ended. A `move` has a sign's id, and where that sign is to stand.
//
// A tap or a look has a spot and not an id. Several deeds may come between two frames, and only the
// palace knows which signs those before it have put up or taken down.
pub type Deed =
  | stroke(paint: Paint, from: Vec2, to: Vec2)
  | tap(began: Spot, ended: Vec2)
  | move(id: Int, to: Vec2)
  | look(Spot)

// What a tap of the Look or the Sign tool does.
pub fn Tool.tap(self, began: Spot, ended: Vec2) -> Deed {
  require @paint is none

  if self == :look { :look(Spot { ..began, at: ended }) } else { :tap(began, ended) }
}

// The id of the sign that it may move or take down.
spec fn Deed.target(self, palace: Palace) -> Int? {
  match self {
    :tap(began, _) => began.sign_in(palace)
    :move(id, _) => id
    :stroke(_, _, _) | :look(_) => none
  }
}

pub fn Deed.apply(self, edit palace: Palace) {
  spec pressed = @target(old palace)

  // Only a tap that begins off the signs adds one, and no deed moves or takes down a sign that it
  // didn't begin on.
  claim palace.signs.size <= (old palace).signs.size or (self is :tap(_, _) and pressed is none)
  claim every earlier in (old palace).signs {
    earlier.id == pressed or any sign in palace.signs { identical(sign, earlier) }
  }

  // Unless it's refused, a tap takes down the sign that it began on, or else adds one.
  claim if succeeds and self is :tap(_, _) {
    if pressed is some(id) {
      every sign in palace.signs { sign.id != id }
    } else {
      palace.signs.size == (old palace).signs.size + 1
    }
  }

  match self {
    :stroke(:carpet, from, to) => palace.lay_carpet(from, to)
    :stroke(:marble, from, to) => palace.lift_carpet(from, to)
    :stroke(:habit(habit), from, to) => palace.teach(habit, from, to)
    :tap(began, _) if began.sign_in(palace) is some(id) => palace.remove_sign(id)
    :tap(_, ended) => palace.place_sign(ended)
    :move(id, to) => palace.move_sign(id, to)
    :look(_) => {}
  }
}

pub fn explain(refusal: Refusal) -> Text {
  match refusal {
    :not_in_court => "A sign has to stand on the floor of the court."
    :too_many_signs => "The palace only has {most_signs} signs. Take one down first."
    :last_sign => "The visitors need at least one sign that has news."
  }
}
