// The signs, and the doves that carry news to them. A sign learns nothing in any other way.
import shading { Vec2 }
import ./board { Board, Bulletin }
import ./counters { Wing }
import ./plan

// A flight is measured in whole wingbeats, of which there are this many to a tile.
pub const beats_per_tile = 1000

pub data Dove { bulletin: Bulletin, flown: Int = 0, distance: Int }

// No two signs ever have the same `id`. `doves` are in the order that they set off.
pub type Sign {
  pub readonly id: Int,
  pub readonly at: Vec2,
  pub readonly board: Board,
  pub readonly doves: List<Dove> = [],
}
  // Every dove has the whole way to fly from its wing.
  claim every dove in @doves { dove.distance == distance_between(dove.bulletin.wing, @at) }
  // A sign is always the same one, and stays where it is until it's moved.
  claim every method { @id == old @id }
  claim every method except [move_to] { identical(@at, old @at) }

pub fn Sign.new(id: Int, at: Vec2) -> Sign { Sign { id, at, board: Board() } }

fn distance_between(wing: Wing, at: Vec2) -> Int {
  ((at - plan.dovecote(wing)).length() * beats_per_tile).to_int_clamped(0, 1_000_000)
}

// The doves make for the new place. If they kept their old distances, news could come early, or a
// later dove could overtake them and have its news replaced by their older news.
pub fn Sign.move_to(edit self, at: Vec2) {
  claim identical(@at, at) and @is_same_sign_as(old self)

  @at = at
  for edit dove in @doves { dove.distance = distance_between(dove.bulletin.wing, at) }
}

// Wherever the two stand, they have the same news and procession, and the same doves are coming,
// each with as much of its flight behind it.
pub spec fn Sign.is_same_sign_as(self, other: Sign) -> Bool {
  @id == other.id
    and identical(@board, other.board)
    and @doves.size == other.doves.size
    and every i, dove in @doves { dove.is_ahead_of(other.doves[i], 0) }
}

pub fn Sign.send_dove(edit self, bulletin: Bulletin) {
  claim @board == old @board
  claim @doves == old @doves + [Dove { bulletin, distance: distance_between(bulletin.wing, @at) }]

  @doves.push(Dove { bulletin, distance: distance_between(bulletin.wing, @at) })
}

// Every dove flies on by `beats`, and those that land post their bulletins.
pub fn Sign.fly_doves(edit self, beats: Size) {
  // A line's figure changes only to one that a dove has carried the whole way.
  claim @has_heard_from(old self, beats)
  claim @has_flown_on_from(old self, beats)
  claim every dove in @doves {
    any earlier in old @doves { dove.is_ahead_of(earlier, beats) }
  }

  claim if (old @board).is_complete() { @board.is_complete() }

  // News doesn't break a procession, or lengthen one.
  claim @board.last_choice == (old @board).last_choice
    and @board.procession == (old @board).procession

  for dove in @doves {
    if dove.flown + beats >= dove.distance { @board.post(dove.bulletin) }
  }

  for edit dove in @doves { dove.flown += beats }
  @doves.retain(dove => dove.flown < dove.distance)
}

// A wing's news is that of a dove that landed within the last `beats`, or as it was if none did.
pub spec fn Sign.has_heard_from(self, earlier: Sign, beats: Int) -> Bool {
  every wing in 0..counters.wing_count {
    if any dove in earlier.doves { dove.lands(wing, beats) } {
      any dove in earlier.doves { dove.lands(wing, beats) and @board.shows(dove.bulletin) }
    } else {
      @board.agrees_about(wing, earlier.board)
    }
  }
}

spec fn Dove.lands(self, wing: Wing, beats: Int) -> Bool {
  @bulletin.wing == wing and @flown + beats >= @distance
}

// Every dove that hasn't landed is `beats` farther on, with the same bulletin.
pub spec fn Sign.has_flown_on_from(self, earlier: Sign, beats: Int) -> Bool {
  every dove in earlier.doves {
    dove.flown + beats >= dove.distance or any later in @doves { later.is_ahead_of(dove, beats) }
  }
}

pub spec fn Dove.is_ahead_of(self, earlier: Dove, beats: Int) -> Bool {
  @bulletin == earlier.bulletin and @flown == earlier.flown + beats
}

// The two differ only in who has read them.
pub spec fn Sign.has_same_news(self, other: Sign) -> Bool {
  @id == other.id
    and identical(@at, other.at)
    and @doves == other.doves
    and @board.lengths == other.board.lengths
    and @board.counted_at == other.board.counted_at
    and @board.named == other.board.named
}

pub fn Sign.see_off(edit self, counter: counters.Counter, is_following: Bool) {
  claim @board.lengths == (old @board).lengths and @board.last_choice == counter

  @board.see_off(counter, is_following)
}
