// How visitors come to the gates.
import random { Rng }
import shading { vec2 }
import ./palace { ticks_per_second }
import ./plan { Gate }
import ./visitors { Body }

// The middle gate is the grand one, and lets in more than the other two together.
const gate_shares: List<F64> = [0.2, 0.6, 0.2]
pub const tries_per_tick = 4

// The chance that someone comes to a gate, at each of a tick's tries.
pub fn chance_at(gate: Gate, per_second: Size) -> F64 {
  F64(per_second) / ticks_per_second / tries_per_tick * gate_shares[gate]
}

pub fn draw_body(gate: Gate, edit rng: Rng) -> Body {
  (across, haste) = rng.float32_pair()
  at = plan.porch(gate) + vec2(across * 3.6 - 1.8, 1.1)
  Body { at, was_at: at, pace: 0.85 + haste * 0.3 }
}

// Someone who's expected at a gate, `due` ticks after it opens.
pub data Guest { due: Int, gate: Gate, body: Body }

const guest_seconds = 120
const guest_seed = 1

// Two minutes of visitors, in the order that they come. They have random numbers of their own, so
// that nothing but the rate of arrivals can change them.
pub fn guest_list(per_second: Size) -> List<Guest> {
  claim every guest in result { 1 <= guest.due <= 120 * ticks_per_second }
  claim every later, guest in result {
    every earlier in 0..later { result[earlier].due <= guest.due }
  }

  var guests = List<Guest>(), rng = random.new(guest_seed)
  for due in 1..=guest_seconds * ticks_per_second {
    for gate in 0..plan.gate_count {
      invariant is_in_order(guests, due)

      for _ in 0..tries_per_tick {
        if not rng.chance(chance_at(gate, per_second)) { continue }
        guests.push(Guest { due, gate, body: draw_body(gate, edit rng) })
      }
    }
  }

  guests
}

// Nobody is due before the guest ahead, or after `latest`.
spec fn is_in_order(guests: [Guest], latest: Int) -> Bool {
  every later, guest in guests {
    guest.due <= latest and every earlier in 0..later { guests[earlier].due <= guest.due }
  }
}
