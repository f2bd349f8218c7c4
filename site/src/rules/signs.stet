// The signs, and the doves that carry news to them. A sign learns nothing in any other way.
import shading { Vec2 }
import ./board { Board, Bulletin }
import ./counters { Wing }
import ./plan

// A flight is measured in whole wingbeats, of which there are this many to a tile.
pub const beats_per_tile = 1000

pub data Dove { bulletin: Bulletin, flown: Int = 0, distance: Int }

// No two signs ever have the same `id`. `doves` are in the order that they set off.
pub type Sign {
  pub readonly id: Int,
  pub readonly at: Vec2,
  pub readonly board: Board,
  pub readonly doves: List<Dove> = [],
}

pub fn Sign.new(id: Int, at: Vec2) -> Sign { Sign { id, at, board: Board() } }

pub fn Sign.distance_from(self, wing: Wing) -> Int {
  ((@at - plan.dovecote(wing)).length() * beats_per_tile).to_int_clamped(0, 1_000_000)
}

pub fn Sign.send_dove(edit self, bulletin: Bulletin) {
  claim @board == old @board

  @doves.push(Dove { bulletin, distance: @distance_from(bulletin.wing) })
}

// Every dove flies on by `beats`, and those that land post their bulletins.
pub fn Sign.fly_doves(edit self, beats: Size) {
  // A line's figure changes only to one that a dove has carried the whole way.
  claim every counter in 0..counters.counter_count {
    @board.lengths[counter] == (old @board).lengths[counter] or any dove in old @doves {
      dove.flown + beats >= dove.distance and dove.reports(counter, @board.lengths[counter])
    }
  }

  for dove in @doves {
    if dove.flown + beats >= dove.distance { @board.post(dove.bulletin) }
  }

  for edit dove in @doves { dove.flown += beats }
  @doves.retain(dove => dove.flown < dove.distance)
}

spec fn Dove.reports(self, counter: Int, length: Int) -> Bool {
  place = counter - @bulletin.wing * counters.counters_per_wing
  0 <= place < counters.counters_per_wing and @bulletin.lengths[place] == length
}

pub fn Sign.see_off(edit self, counter: counters.Counter, is_following: Bool) {
  claim @board.lengths == (old @board).lengths and @board.last_choice == counter

  @board.see_off(counter, is_following)
}
