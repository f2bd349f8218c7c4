// All that a sign holds: the last length that it heard for each line, and where its last reader
// went. Nothing here can see the real lines.
import ./counters { Counter, Wing, counter_count, counters_per_wing, wing_count }

// A procession breaks after this many followers. Otherwise a crowd of nothing but followers would
// go to one counter for ever.
pub const longest_procession = 40

// A wing's counters that tie take turns at being named, and each turn lasts this many bulletins.
const bulletins_per_turn = 4

// The lengths of one wing's lines, as they were at the tick `counted_at`.
pub data Bulletin { wing: Wing, lengths: List<Size>, counted_at: Int }
  where lengths.size == counters_per_wing

// `counted_at` is none for a wing that the board hasn't heard from.
pub type Board {
  pub readonly lengths: List<Size>,
  pub readonly counted_at: List<Int?>,
  pub readonly named: Counter = 0,
  pub readonly last_choice: Counter? = none,
  pub readonly procession: Int = 0,
  bulletins_heard: Int = 0,
} where lengths.size == counter_count and counted_at.size == wing_count
  // A board always names a line that's as short as any it has heard of.
  claim every length in @lengths { @lengths[@named] <= length }
  // It never leaves a wing for one that's only as good.
  claim every method {
    @named_wing() == (old self).named_wing() or not @is_as_good((old self).named_wing())
  }

spec fn Board.named_wing(self) -> Int { @named / counters_per_wing }

spec fn waiting_in(lengths: [Size], wing: Int) -> Int {
  lengths[wing * counters_per_wing..(wing + 1) * counters_per_wing].sum()
}

spec fn Board.has_shortest_line(self, wing: Int) -> Bool {
  any k in 0..counters_per_wing { @lengths[wing * counters_per_wing + k] == @lengths[@named] }
}

// This wing has a line as short as the one that's named, and is as quiet as that line's wing.
spec fn Board.is_as_good(self, wing: Int) -> Bool {
  @has_shortest_line(wing) and waiting_in(@lengths, wing) <= waiting_in(@lengths, @named_wing())
}

pub fn Board.new() -> Board {
  Board { lengths: List.filled(counter_count, 0), counted_at: List.filled(wing_count, none) }
}

// Nobody reads a board until it has heard from every wing.
pub fn Board.is_complete(self) -> Bool {
  claim result == every wing in 0..wing_count { @counted_at[wing] is not none }

  @counted_at.all(tick => tick is not none)
}

// The board has this bulletin's figures, and its date.
pub spec fn Board.shows(self, bulletin: Bulletin) -> Bool {
  @counted_at[bulletin.wing] == bulletin.counted_at and every k in 0..counters_per_wing {
    @lengths[bulletin.wing * counters_per_wing + k] == bulletin.lengths[k]
  }
}

pub spec fn Board.agrees_about(self, wing: Wing, other: Board) -> Bool {
  @counted_at[wing] == other.counted_at[wing] and every k in 0..counters_per_wing {
    @lengths[wing * counters_per_wing + k] == other.lengths[wing * counters_per_wing + k]
  }
}

pub fn Board.post(edit self, bulletin: Bulletin) {
  // This wing's news becomes the bulletin's, and every other wing's is as it was.
  claim @shows(bulletin)
  claim every wing in 0..wing_count { wing == bulletin.wing or @agrees_about(wing, old self) }

  // The board names the quietest wing that has a shortest line.
  claim every wing in 0..wing_count {
    if @has_shortest_line(wing) {
      waiting_in(@lengths, @named_wing()) <= waiting_in(@lengths, wing)
    }
  }

  // Going clockwise from the wing that it named before, it passes over none that's as good.
  spec from = (old self).named_wing()
  claim every wing in 0..wing_count {
    if @is_as_good(wing) { not is_passed(wing, from, @named_wing()) }
  }

  // News doesn't change who the person ahead is.
  claim @last_choice == old @last_choice and @procession == old @procession

  for k, length in bulletin.lengths { @lengths[counters.first_in(bulletin.wing) + k] = length }
  @counted_at[bulletin.wing] = bulletin.counted_at
  @bulletins_heard += 1
  @named = shortest(@lengths, counters.wing_of(@named), @bulletins_heard / bulletins_per_turn)
}

// Someone going clockwise from one wing to another leaves this one behind.
spec fn is_passed(wing: Int, from: Int, to: Int) -> Bool {
  if from <= to { from <= wing < to } else { from <= wing or wing < to }
}

// Of several lines that are equally short, this picks the one with the lowest `tie_rank`.
fn shortest(lengths: [Size], from: Wing, turn: Int) -> Counter {
  require lengths.size == counter_count
  claim every length in lengths { lengths[result] <= length }
  claim every other in 0..counter_count {
    if lengths[other] == lengths[result] {
      wins_tie(lengths, result / counters_per_wing, other / counters_per_wing, from)
    }
  }

  var best: Counter = 0
  for counter in 1..counter_count {
    is_shorter = lengths[counter] < lengths[best]
    is_tied = lengths[counter] == lengths[best]
    if is_shorter
        or (is_tied
          and tie_rank(lengths, counter, from, turn) < tie_rank(lengths, best, from, turn)) {
      best = counter
    }
  }

  best
}

// The wing is quieter than the other, or as quiet and reached no later going clockwise.
spec fn wins_tie(lengths: [Size], wing: Int, other: Int, from: Int) -> Bool {
  waiting_in(lengths, wing) < waiting_in(lengths, other)
    or (waiting_in(lengths, wing) == waiting_in(lengths, other)
      and not is_passed(other, from, wing))
}

// The quietest wing comes first, then the nearest clockwise, starting at `from` itself, and then
// the line whose turn it is.
fn tie_rank(lengths: [Size], counter: Counter, from: Wing, turn: Int) -> (Int, Int, Int) {
  wing = counters.wing_of(counter)
  first = counters.first_in(wing)
  waiting = lengths[first..first + counters_per_wing].sum()
  (waiting, (wing - from).floor_mod(wing_count), (counter + turn) % counters_per_wing)
}

// Where the person ahead went, if there's anyone to follow.
pub fn Board.person_ahead(self) -> Counter? {
  claim result == if @procession < 40 { @last_choice } else { none }

  if @procession < longest_procession { @last_choice } else { none }
}

pub fn Board.see_off(edit self, counter: Counter, is_following: Bool) {
  claim @last_choice == counter
  claim @lengths == old @lengths and @counted_at == old @counted_at and @named == old @named

  // Each follower lengthens the procession by one, and anyone else leads a new one.
  claim if is_following { @procession == old @procession + 1 } else { @procession == 0 }

  @last_choice = counter
  @procession = if is_following { @procession + 1 } else { 0 }
}
