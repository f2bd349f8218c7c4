// How the wings count their lines, and send the counts to a sign.
import shading { Vec2 }
import ./board { Bulletin }
import ./counters { Wing, counters_per_wing, wing_count }
import ./crowd { Crowd }
import ./signs { Dove, Sign }

pub const ticks_between_doves = 42

pub fn count_lines(crowd: Crowd, wing: Wing, now: Int) -> Bulletin {
  lengths: List<Size> =
    List.filled_by(counters_per_wing, k => crowd.lines[counters.first_in(wing) + k].size)
  Bulletin { wing, lengths, counted_at: now }
}

// The wings take turns to send their doves.
pub fn carry(edit sign: Sign, crowd: Crowd, now: Int, beats: Size) {
  claim has_moved_on(old sign, sign, crowd, now, beats)

  sign.fly_doves(beats)
  for wing in 0..wing_count {
    if now.floor_mod(ticks_between_doves) == wing * ticks_between_doves / wing_count {
      sign.send_dove(count_lines(crowd, wing, now))
    }
  }
}

// A new sign has heard nothing, and a dove sets off for it from each wing.
pub fn new_sign(id: Int, at: Vec2, crowd: Crowd, now: Int) -> Sign {
  var sign = Sign(id, at)
  for wing in 0..wing_count { sign.send_dove(count_lines(crowd, wing, now)) }
  sign
}

// In one tick, each dove flies on by `beats`, a sign learns only from those that land, and any
// other dove has just set off.
pub spec fn has_moved_on(before: Sign, after: Sign, crowd: Crowd, now: Int, beats: Int) -> Bool {
  after.id == before.id
    and identical(after.at, before.at)
    and after.has_heard_from(before, beats)
    and after.has_flown_on_from(before, beats)
    and every dove in after.doves {
      is_setting_off(dove, crowd, now)
        or any earlier in before.doves { dove.is_ahead_of(earlier, beats) }
    }
}

// The dove is still at its wing, and carries the lengths that the lines there have now.
spec fn is_setting_off(dove: Dove, crowd: Crowd, now: Int) -> Bool {
  dove.flown == 0 and dove.bulletin.counted_at == now and every k in 0..counters_per_wing {
    dove.bulletin.lengths[k] == crowd.lines[dove.bulletin.wing * counters_per_wing + k].size
  }
}

pub spec fn is_newly_placed(sign: Sign, crowd: Crowd, now: Int) -> Bool {
  sign.doves.size == wing_count and every wing, dove in sign.doves {
    sign.board.counted_at[wing] is none
      and dove.bulletin.wing == wing
      and is_setting_off(dove, crowd, now)
  }
}
