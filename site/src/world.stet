// Keeps the palace in step with the page's frames, and draws it.
import browser
import ./picture/rugs { Rugs }
import ./picture/scene { Sight }
import ./rules/design { Design }
import ./rules/habits { Habit }
import ./rules/palace { Palace, ticks_per_second }
import ./rules/results { Results }
import ./tools { Stroke }
import ./watching { Subject }

// The first picture is of a palace that has been open for this many seconds.
pub const head_start = 70

// A hidden tab gets no frames, so a gap between two frames counts for no more than this.
const longest_frame = 0.1

// Carpets wear slowly, so the GPU needn't be told of it at every tick.
const ticks_between_rugs = 10

// `blend` is the part of a tick that has passed since the latest one. `rugs` is none when the GPU
// needs a new copy of the carpets.
pub type World {
  seed: Int,
  pub palace: Palace,
  pub readonly subject: Subject = watching.middle_sign,
  blend: F64 = 0.0,
  rugs: Rugs? = none,
}

pub fn World.new(seed: Int) -> World {
  var palace = Palace(seed)
  for _ in 0..head_start * ticks_per_second { palace.tick() }
  World { seed, palace }
}

// `pace` is how many of the palace's seconds pass in a real one.
pub fn World.advance(edit self, seconds: F64, pace: F64) {
  @blend += min(seconds, longest_frame) * pace * ticks_per_second
  while @blend >= 1.0 {
    @palace.tick()
    @subject.keep_up(@palace)
    @blend -= 1.0
    if @palace.now % ticks_between_rugs == 0 { @rugs = none }
  }
}

fn World.apply(edit self, stroke: Stroke) {
  stroke.apply(edit @palace)
  if stroke.tool == :look
      and watching.subject_at(@palace, stroke.to, words: stroke.words) is some(seen) {
    @subject = seen
  }

  if stroke.tool is :path | :lift { @rugs = none }
}

pub type Request =
  | stroke(Stroke)
  | teach_everyone(Habit)
  | set_arrivals(Size)
  | set_dove_speed(Size)
  | run_trial
  | clear_wear
  | start_over
  | discard_and_start_over
  | bring_back(Design)
  | discard_and_bring_back(Design)

pub spec fn Request.discards(self) -> Bool {
  self is :discard_and_start_over | :discard_and_bring_back(_)
}

// A new palace would lose paths or signs, so the person has to be asked.
pub type WouldDiscard {}

// A palace that starts over is empty, so that its first stampede can be watched from the gates.
pub fn World.grant(edit self, request: Request, results: Results) {
  spec is_in_a_row = any row in results.rows {
    row.design.layout.is_same_as((old @palace).layout())
  }

  // Paths and signs go only when that's what was asked for, or when a row could bring them back.
  claim if old @palace.is_rearranged
      and not request.discards()
      and not (request is :bring_back(_) and is_in_a_row) {
    @seed == old @seed and @palace.is_rearranged
  }

  claim if request is :start_over { fails == old @palace.is_rearranged }
  claim if request is :start_over and fails { identical(@palace, old @palace) }
  claim if request is :bring_back(_) { fails == (old @palace.is_rearranged and not is_in_a_row) }
  claim if request is :bring_back(_) and fails { identical(@palace, old @palace) }
  claim if succeeds and request is :bring_back(design) | :discard_and_bring_back(design) {
    identical(@palace, Palace.of(design, @seed))
  }

  claim if request is :run_trial { identical(@palace, old @palace) }

  match request {
    :stroke(stroke) => return @apply(stroke)
    :teach_everyone(habit) => @palace.teach_everyone(habit)
    :set_arrivals(per_second) => @palace.settings.arrivals = per_second
    :set_dove_speed(speed) => @palace.settings.dove_speed = speed
    :run_trial => {}  // It has a palace of its own, and only waits here for its turn.
    :clear_wear => @palace.clear_wear()
    :start_over if @palace.is_rearranged => fail WouldDiscard {}
    :start_over | :discard_and_start_over => {
      var palace = Palace(@seed + 1)
      palace.settings = @palace.settings
      self = World { seed: @seed + 1, palace }
    }
    :bring_back(_)
      if @palace.is_rearranged and not results.has_layout(@palace.layout()) => fail WouldDiscard {}
    :bring_back(design) | :discard_and_bring_back(design) => self = World {
      seed: @seed + 1,
      palace: Palace.of(design, @seed + 1),
    }
  }

  @rugs = none
}

pub fn World.forget_gpu(edit self) { @rugs = none }

pub fn World.draw(edit self, canvas: HTMLCanvasElement, sight: Sight) {
  if @rugs is none { @rugs = Rugs(@palace.carpets, @palace.wear) }
  if @rugs is some(rugs) {
    scene.draw(canvas, sight, @subject, @palace, F32(@blend), rugs)
  }
}
