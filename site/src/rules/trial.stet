// One design, tried in a palace of its own against a fixed crowd.
import ./arrivals { Guest }
import ./crowd { capacity }
import ./design { Design }
import ./palace { Palace }
import ./tally { Figures, Tally }

// The clerks and the comparers have the same luck in every trial.
const seed = 2

// The first `came` of the guests have reached their gates. Those of them who haven't arrived in the
// palace are outside. `ticks` is how long the gates have been open.
pub type Trial { palace: Palace, guests: List<Guest>, came: Int = 0, ticks: Int = 0, tally: Tally }
  // Nobody is inside but guests, and each guest is counted once, on reaching the gate.
  claim @palace.crowd.arrived <= @came <= @guests.size and @tally.visitors() == @came
  // Each guest reaches the gate just when it's due, whatever is happening inside.
  claim every i, guest in @guests { (i < @came) == (guest.due <= @ticks) }
  claim every later, guest in @guests {
    every earlier in 0..later { @guests[earlier].due <= guest.due }
  }
  claim every method { identical(@guests, old @guests) }

pub fn Trial.new(design: Design) -> Trial {
  // Nothing in a design but its arrivals has any say in who comes.
  claim identical(result.guests, arrivals.guest_list(design.settings.arrivals))
  claim identical(result.palace, Palace.of(design, seed))
  claim result.ticks == 0 and result.tally == Tally()

  Trial {
    palace: Palace.of(design, seed),
    guests: arrivals.guest_list(design.settings.arrivals),
    tally: Tally(),
  }
}

fn Trial.tick(edit self) {
  claim @ticks == old @ticks + 1

  // Nobody is kept outside while there's room.
  claim @palace.crowd.arrived == min(@came, old @palace.crowd.served + capacity)

  // Everyone who has come and hasn't been served has spent this tick either walking or waiting.
  claim @tally.walking() == old @tally.walking() + @palace.crowd.walkers.size
  claim @tally.walking() + @tally.waiting()
    == old @tally.walking() + old @tally.waiting() + @came - @palace.crowd.served

  ticks = @ticks + 1
  var came = @came
  while came < @guests.size and @guests[came].due <= ticks {
    @tally.add_visitor(@palace.lessons[@guests[came].gate])
    came += 1
  }

  (@ticks, @came) = (ticks, came)
  @palace.tick(queue: @guests[@palace.crowd.arrived..came])
  outside = @guests[@palace.crowd.arrived..came].map(guest => @palace.lessons[guest.gate])
  @tally.add_tick(@palace.crowd, outside)
}

fn Trial.is_over(self) -> Bool { @palace.crowd.served == @guests.size }

// `percent` is how many of the guests have been served.
pub type Progress = running(percent: Int) | over(Figures)

// Runs for this many ticks, or until the last guest has been served.
pub fn Trial.advance(edit self, ticks: Size) -> Progress {
  // There are no figures until everyone has been served, and then they count everyone.
  claim (result is :over(_)) == (@palace.crowd.served == @guests.size)
  claim if result is :over(figures) {
    figures == @tally.figures() and figures.visitors == @guests.size
  }

  for _ in 0..ticks {
    if not @is_over() { @tick() }
  }

  if @is_over() { return :over(@tally.figures()) }
  :running(@palace.crowd.served * 100 / @guests.size)
}
