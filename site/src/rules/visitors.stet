// One visitor, and what it has made up its mind to do.
import shading { Vec2 }
import ./board { Board }
import ./counters { Counter }
import ./habits { Choice, Habit, Pair }
import ./signs { Sign }

pub const reading_distance: F32 = 3

// Where a visitor stands, and stood a tick ago. `velocity` is in tiles for each tick.
pub data Body { at: Vec2, was_at: Vec2, velocity: Vec2 = Vec2.zero(), pace: F32 = 1 }

// `counted_at` is the tick when the line that was picked had the length that the sign gave.
pub data Decision { choice: Choice, counted_at: Int }

// What a visitor means to do, wherever it stands.
pub data Mind { id: Int, habit: Habit, decision: Decision? }

// The decision has the board's own figures and date, and a reason that suits the habit.
pub spec fn Mind.follows_from(self, board: Board) -> Bool {
  decision = @decision else return false
  picked = decision.choice.picked
  picked.length == board.lengths[picked.counter]
    and board.counted_at[picked.counter / counters.counters_per_wing] == decision.counted_at
    and match decision.choice.reason {
      :was_named => @habit != :compare and picked.counter == board.named
      :beat(other) => @habit == :compare
        and other.counter != picked.counter
        and other.length == board.lengths[other.counter]
        and picked.length <= other.length
      :followed => @habit == :follow
    }
}

// Only `read` can give a visitor a decision.
pub type Visitor {
  pub readonly id: Int,
  pub body: Body,
  pub readonly habit: Habit,
  pub readonly decision: Decision? = none,
  signs_read: List<Int> = [],
}
  // Whatever happens to a comparer, it's never bound for the line that it read was the longer.
  claim if @habit == :compare and @decision is some(decision) {
    decision.choice.reason is :beat(other) and decision.choice.picked.length <= other.length
  }

pub fn Visitor.new(id: Int, habit: Habit, body: Body) -> Visitor { Visitor { id, body, habit } }

pub spec fn Visitor.mind(self) -> Mind { Mind { id: @id, habit: @habit, decision: @decision } }

// This visitor has come to `mind` by reading one of these signs from where it stands.
pub spec fn Visitor.may_come_to(self, mind: Mind, signs: [Sign]) -> Bool {
  mind.id == @id and mind.habit == @habit and any sign in signs {
    is_within_reach(sign, @body.at) and sign.board.is_complete() and mind.follows_from(sign.board)
  }
}

pub fn Visitor.counter(self) -> Counter? {
  @decision.map(decision => decision.choice.picked.counter)
}

// A visitor thinks again at each sign that it passes, but only once, so that two signs can't send
// it back and forth for ever.
pub fn Visitor.can_read(self, sign: Sign) -> Bool {
  is_within_reach(sign, @body.at) and not @signs_read.has(sign.id) and sign.board.is_complete()
}

pub fn is_within_reach(sign: Sign, at: Vec2) -> Bool {
  (at - sign.at).length_squared() < reading_distance * reading_distance
}

pub fn Visitor.read(edit self, edit sign: Sign, pair: Pair) {
  proved require @can_read(sign)

  claim @decision?.choice == habits.choose(old @habit, (old sign).board, pair)
  claim @mind().follows_from((old sign).board)
  claim sign.board.last_choice == @counter()
  claim sign.board.lengths == (old sign).board.lengths

  // A follower goes where the last reader went, unless forty in a row have just done so. Whoever
  // doesn't follow leads a new procession, which nobody has joined yet.
  spec ahead = (old sign).board
  claim if @habit == :follow and ahead.last_choice is not none and ahead.procession < 40 {
    @decision?.choice.reason == :followed
      and @counter() == ahead.last_choice
      and sign.board.procession == ahead.procession + 1
  } else {
    @decision?.choice.reason != :followed and sign.board.procession == 0
  }

  choice = habits.choose(@habit, sign.board, pair)
  counter = choice.picked.counter
  counted_at =
    sign.board.counted_at[counters.wing_of(counter)] else panic("the board is incomplete")
  @decision = Decision { choice, counted_at }
  @signs_read.push(sign.id)
  sign.see_off(counter, choice.reason == :followed)
}

// A visitor with a new habit drops what it decided by the old one, and has to find a sign again.
pub fn Visitor.learn(edit self, habit: Habit) {
  claim @habit == habit
  claim if habit == old @habit { identical(self, old self) } else { @decision is none }

  if habit != @habit { self = Visitor(@id, habit, @body) }
}
