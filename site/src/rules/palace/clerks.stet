// Serving the first in each line.
part of palace

// A clerk at ease takes from `quickest_service` to `slowest_service` ticks over a petition. A line
// makes a clerk hurry, and one that's `alarming_line` long or more doubles the pace.
const quickest_service = 11
const slowest_service = 23
pub const alarming_line = 60

// A visitor who has been served. It's remembered for `departure_ticks`, so that it can be seen to
// go.
pub data Departure { visitor: Visitor, counter: Counter, waited: Int, served_at: Int }

pub const departure_ticks = 24

fn Palace.serve_petitions(edit self) {
  claim @crowd.has_only_minds_of(old @crowd)

  @departures.retain(departure => @now - departure.served_at < departure_ticks)
  for counter in 0..counter_count {
    if @now < @busy_until[counter] { continue }
    Waiter { visitor, joined_at } = @crowd.serve(counter) else continue
    @departures.push(Departure { visitor, counter, waited: @now - joined_at, served_at: @now })
    @chronicle.note_service(visitor.habit, @now - joined_at)

    at_ease = @rng.between(quickest_service, slowest_service)
    alarm = min(@crowd.lines[counter].size, alarming_line)
    @busy_until[counter] = @now + at_ease * alarming_line / (alarming_line + alarm)
  }
}
