// The whole palace, and what happens in it at each tick.
import random { Rng }
import shading { Vec2, vec2 }
import ./arrivals { Guest }
import ./brush
import ./carpets { Carpets }
import ./chronicle { Chronicle }
import ./counters { Counter, counter_count, wing_count }
import ./crowd { Crowd, Waiter, capacity }
import ./design { Design, Layout }
import ./habits { Habit }
import ./news
import ./plan { Gate }
import ./routes { Footing }
import ./signs { Sign, beats_per_tile }
import ./traffic { Traffic }
import ./visitors { Body, Mind, Visitor }
import ./wear { Wear }

part palace/admission, palace/changes, palace/clerks, palace/opening

pub const ticks_per_second = 20

pub const most_signs = 8

// `arrivals` is in visitors a second, and `dove_speed` in tiles a second.
pub data Settings { arrivals: Size = 42, dove_speed: Size = 6 }

// How far each dove flies in a tick.
pub fn Settings.wingbeats(self) -> Size { @dove_speed * beats_per_tile / ticks_per_second }

// Newcomers take the habit of their gate, in `lessons`. Each clerk is free from the tick in
// `busy_until`. `is_rearranged` is whether it has ever had other paths or signs than the usual
// ones.
pub type Palace {
  pub settings: Settings = Settings {},
  pub readonly now: Int,
  pub readonly crowd: Crowd,
  pub readonly carpets: Carpets,
  pub readonly wear: Wear,
  pub readonly chronicle: Chronicle,
  pub readonly signs: List<Sign>,
  pub readonly lessons: List<Habit> = [:compare, :trust, :follow],
  pub readonly departures: List<Departure> = [],
  pub readonly is_rearranged: Bool = false,
  busy_until: List<Int>,
  traffic: Traffic,
  signs_made: Int,
  rng: Rng,
}
  claim 1 <= @signs.size <= most_signs
  // There's always a sign for a newcomer to go to, which it can read.
  claim any sign in @signs { sign.board.is_complete() }
  claim every sign in @signs { can_stand_sign(sign.at) }
  // So two signs that seem to stand in the same place really do, and give the same trial.
  claim every sign in @signs { plan.is_on_eighths(sign.at) }
  // A visitor remembers a sign by its id, so no two have the same one.
  claim every later, sign in @signs {
    sign.id < @signs_made and every earlier in 0..later { @signs[earlier].id < sign.id }
  }
  // The palace is never overfull.
  claim @crowd.count_inside() <= capacity
  // No tool hurries a dove or changes what a sign says, and a new sign's doves carry true counts.
  // `move_sign` says so for itself.
  claim every pub method except [tick, move_sign] {
    @now == old @now and every sign in @signs {
      (any earlier in old @signs { identical(sign, earlier) })
        or news.is_newly_placed(sign, @crowd, @now)
    }
  }
  // Only the three tools for signs put one up, move one or take one down.
  claim every pub method except [tick, place_sign, move_sign, remove_sign] {
    identical(@signs, old @signs)
  }
  // No tool but a brush touches a visitor.
  claim every pub method except [tick, teach, teach_everyone] { identical(@crowd, old @crowd) }
  // Every change to the signs or to the floor that visitors walk on is noted, and nothing else is.
  claim every pub method {
    @is_rearranged
      == (old @is_rearranged
        or @signs.size != old @signs.size
        or (any i, sign in @signs { not identical(sign.at, (old @signs)[i].at) })
        or routes.survey(@carpets) != routes.survey(old @carpets))
  }

// Where each sign stands.
pub fn Palace.places(self) -> List<Vec2> { @signs.map(sign => sign.at) }

pub fn Palace.layout(self) -> Layout {
  claim identical(result.carpets, @carpets)
  claim is_permutation(result.places, @signs.map(sign => sign.at))

  Layout(@carpets, @places())
}

pub fn Palace.design(self) -> Design {
  Design { layout: @layout(), lessons: @lessons, settings: @settings }
}

// Visitors come by chance, unless there's a `queue` at the gates. Then it's only those who come in,
// from its front, for as long as there's room.
pub fn Palace.tick(edit self, queue: [Guest]? = none) {
  spec beats = old @settings.dove_speed * beats_per_tile / ticks_per_second

  claim @now == old @now + 1
  claim @signs.size == old @signs.size and every i, sign in @signs {
    news.has_moved_on((old @signs)[i], sign, old @crowd, @now, beats)
  }

  // A visitor keeps its decision, unless it's walking and reads one of the palace's signs.
  claim every mind: Mind {
    if @crowd.has(mind) and mind.id < old @crowd.arrived {
      (old @crowd).has(mind)
        or any walker in old @crowd.walkers { walker.may_come_to(mind, @signs) }
    }
  }

  // One who has only just come in has no decision, unless it has read one of them too.
  claim every mind: Mind {
    if @crowd.has(mind) and mind.id >= old @crowd.arrived {
      mind.decision is none or any sign in @signs { mind.follows_from(sign.board) }
    }
  }

  claim if queue is some(guests) {
    @crowd.arrived == min(old @crowd.arrived + guests.size, old @crowd.served + capacity)
  }

  @now += 1
  @spread_news()
  if queue is some(guests) { @admit_guests(guests) } else { @admit_visitors() }
  @crowd.read_signs(edit @signs, edit @rng)
  @traffic.tick(edit @crowd, @now)
  @serve_petitions()
  @wear.add_tick(@crowd)
  if @now % ticks_per_second == 0 { @chronicle.end_second(@wing_totals()) }
}

pub fn Palace.wing_totals(self) -> List<Int> {
  List.filled_by(wing_count, wing => news.count_lines(@crowd, wing, @now).lengths.sum())
}

fn Palace.spread_news(edit self) {
  claim @signs.size == old @signs.size and every i, sign in @signs {
    news.has_moved_on((old @signs)[i], sign, @crowd, @now, @settings.wingbeats())
  }

  readable_before = @readable_signs()
  for edit sign in @signs { news.carry(edit sign, @crowd, @now, @settings.wingbeats()) }
  if @readable_signs() != readable_before { @traffic.replan(@carpets, @signs) }
}

fn Palace.readable_signs(self) -> Int { @signs.count(sign => sign.board.is_complete()) }
