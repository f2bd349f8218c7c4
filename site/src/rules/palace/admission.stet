// Letting visitors in at the gates.
part of palace

fn Palace.admit_visitors(edit self) {
  claim identical(@crowd.lines, old @crowd.lines)
  claim every i, walker in @crowd.walkers {
    if i < old @crowd.walkers.size {
      identical(walker, (old @crowd.walkers)[i])
    } else {
      walker.id >= old @crowd.arrived and walker.decision is none
    }
  }

  for gate in 0..plan.gate_count {
    chance = arrivals.chance_at(gate, @settings.arrivals)
    for _ in 0..arrivals.tries_per_tick {
      // Without this, the proof that newcomers have new ids takes a long search.
      invariant @crowd.arrived >= old @crowd.arrived
      invariant every i in old @crowd.walkers.size..@crowd.walkers.size {
        @crowd.walkers[i].id >= old @crowd.arrived and @crowd.walkers[i].decision is none
      }

      has_room = @crowd.count_inside() < capacity
      if has_room and @rng.chance(chance) { @admit_at(gate) }
    }
  }
}

fn Palace.admit_at(edit self, gate: Gate) {
  proved require @crowd.count_inside() < capacity

  @crowd.admit(@lessons[gate], arrivals.draw_body(gate, edit @rng))
}

fn Palace.admit_guests(edit self, queue: [Guest]) {
  spec admitted = min(queue.size, capacity - (old @crowd).count_inside())

  claim identical(@crowd.lines, old @crowd.lines) and @crowd.served == old @crowd.served
  claim @crowd.arrived == old @crowd.arrived + admitted

  // They come in the order of the queue, each with the habit of its own gate.
  claim every i, walker in @crowd.walkers {
    place = i - old @crowd.walkers.size
    if place < 0 {
      identical(walker, (old @crowd.walkers)[i])
    } else {
      walker.id == old @crowd.arrived + place
        and walker.habit == @lessons[queue[place].gate]
        and identical(walker.body, queue[place].body)
        and walker.decision is none
    }
  }

  room = capacity - @crowd.count_inside()
  for guest in queue[..min(queue.size, room)] { @crowd.admit(@lessons[guest.gate], guest.body) }
}
