// Keeps the palace in step with the page's frames, and draws it.
import browser
import ./picture/rugs { Rugs }
import ./picture/scene { Sight }
import ./rules/design { Design }
import ./rules/habits { Habit }
import ./rules/palace { Palace, ticks_per_second }
import ./rules/results { Results }
import ./tools { Deed }
import ./watching { Subject }

// The first picture is of a palace that has been open for this many seconds.
pub const head_start = 70

// A hidden tab gets no frames, so a gap between two frames counts for no more than this.
const longest_frame = 0.1

// Carpets wear slowly, so the GPU needn't be told of it at every tick.
const ticks_between_rugs = 10

// `blend` is the part of a tick that has passed since the latest one. `rugs` is none when the GPU
// needs a new copy of the carpets.
pub type World {
  seed: Int,
  pub palace: Palace,
  pub readonly subject: Subject = watching.first_subject,
  blend: F64 = 0.0,
  rugs: Rugs? = none,
}

pub fn World.new(seed: Int) -> World {
  var palace = Palace(seed)
  for _ in 0..head_start * ticks_per_second { palace.tick() }
  World { seed, palace }
}

// `pace` is how many of the palace's seconds pass in a real one.
pub fn World.advance(edit self, seconds: F64, pace: F64) {
  @blend += min(seconds, longest_frame) * pace * ticks_per_second
  while @blend >= 1.0 {
    @palace.tick()
    @subject.keep_up(@palace)
    @blend -= 1.0
    if @palace.now % ticks_between_rugs == 0 { @rugs = none }
  }
}

// ## Requests

// The two buttons that replace the palace with a new one.
pub type Opening = start_over | bring_back(Design)

// `may_discard` is whether the person has agreed to lose their paths and signs.
pub type Request =
  | deed(Deed)
  | teach_everyone(Habit)
  | set_arrivals(Size)
  | set_dove_speed(Size)
  | run_trial
  | clear_wear
  | reopen(opening: Opening, may_discard: Bool)

pub spec fn Request.discards(self) -> Bool { self is :reopen(_, true) }

// A brush that's held makes a stroke at each frame, so those mustn't each send the carpets to the
// GPU. Other requests are too few for that to matter.
fn Request.keeps_rugs(self) -> Bool {
  self is :deed(deed) and deed is not :stroke(:carpet | :marble, _, _)
}

// What's left for the page to do, once a request has been granted.
pub type Sequel = nothing | run_trial(Design) | close_table

// The new palace would lose paths or signs, so the person has to be asked.
pub data WouldDiscard { opening: Opening }

pub fn World.grant(edit self, request: Request, results: Results) -> Sequel {
  spec is_in_a_row = any row in results.rows {
    row.design.layout.is_same_as((old @palace).layout())
  }

  // Paths and signs go only when that's what was asked for, or when a row could bring them back.
  claim if old @palace.is_rearranged
      and not request.discards()
      and not (request is :reopen(:bring_back(_), _) and is_in_a_row) {
    @seed == old @seed and @palace.is_rearranged
  }

  claim if request is :reopen(:start_over, false) { fails == old @palace.is_rearranged }
  claim if request is :reopen(:bring_back(_), false) {
    fails == (old @palace.is_rearranged and not is_in_a_row)
  }

  claim if request is :reopen(_, _) and fails { identical(@palace, old @palace) }
  claim if succeeds and request is :reopen(:bring_back(design), _) {
    identical(@palace, Palace.of(design, @seed))
  }

  claim if request is :run_trial { identical(@palace, old @palace) }

  var sequel = Sequel.nothing
  match request {
    :deed(deed) => @apply(deed)
    :teach_everyone(habit) => @palace.teach_everyone(habit)
    :set_arrivals(per_second) => @palace.settings.arrivals = per_second
    :set_dove_speed(speed) => @palace.settings.dove_speed = speed
    :run_trial => sequel = :run_trial(@palace.design())
    :clear_wear => @palace.clear_wear()
    :reopen(opening, may_discard) => {
      if not may_discard and @would_discard(opening, results) { fail WouldDiscard { opening } }
      sequel = @reopen(opening)
    }
  }

  if not request.keeps_rugs() { @rugs = none }
  sequel
}

fn World.apply(edit self, deed: Deed) {
  deed.apply(edit @palace)
  if deed is :look(spot) and watching.subject_at(@palace, spot) is some(seen) { @subject = seen }
}

fn World.would_discard(self, opening: Opening, results: Results) -> Bool {
  match opening {
    :start_over => @palace.is_rearranged
    :bring_back(_) => @palace.is_rearranged and not results.has_layout(@palace.layout())
  }
}

// The new palace is empty, so that its first stampede can be watched from the gates.
fn World.reopen(edit self, opening: Opening) -> Sequel {
  seed = @seed + 1
  match opening {
    :start_over => {
      var palace = Palace(seed)
      palace.settings = @palace.settings
      self = World { seed, palace }
      :nothing
    }
    :bring_back(design) => {
      self = World { seed, palace: Palace.of(design, seed) }
      :close_table
    }
  }
}

// ## Drawing

pub fn World.forget_gpu(edit self) { @rugs = none }

pub fn World.draw(edit self, canvas: HTMLCanvasElement, sight: Sight) {
  if @rugs is none { @rugs = Rugs(@palace.carpets, @palace.wear) }
  if @rugs is some(rugs) {
    scene.draw(canvas, sight, @subject, @palace, F32(@blend), rugs)
  }
}
