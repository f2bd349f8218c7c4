// The one sign or visitor that a person is watching, and its story so far.
import shading { vec2 }
import ./labels { describe_line }
import ./rules/counters { Counter, counter_name }
import ./rules/habits { Reading }
import ./rules/palace { Departure, Palace, ticks_per_second }
import ./rules/signs { Sign }
import ./rules/visitors { Decision, Visitor }
import ./spots { Spot }

// A sign or a visitor is known by its id. The palace soon forgets someone who's been served, so
// the departure is kept here.
pub type Subject = sign(Int) | visitor(Int) | served(Departure)

// The story begins with a palace's second sign from the west, which is usually the middle one. If
// there's only one, that stands in until a second is put up.
pub const first_subject = Subject.sign(1)

// How far from a visitor a tap may be, in tiles.
const reach: F32 = 2

pub fn subject_at(palace: Palace, spot: Spot) -> Subject? {
  if spot.sign_in(palace) is some(id) { return :sign(id) }

  feet = spot.at + vec2(0, 0.4)
  nearest = try palace.crowd.everyone().min_by(visitor => (visitor.body.at - feet).length())
  if (nearest.body.at - feet).length() < reach { :visitor(nearest.id) } else { none }
}

// Call this after each tick.
pub fn Subject.keep_up(edit self, palace: Palace) {
  :visitor(id) = self else return
  if palace.departures.first_where(gone => gone.visitor.id == id) is some(gone) {
    self = :served(gone)
  }
}

// If there's no such sign, the oldest one stands in for it.
pub fn sign_with(palace: Palace, id: Int) -> read Sign {
  palace.signs[palace.signs.find_where(sign => sign.id == id) else 0]
}

pub fn Subject.story(self, palace: Palace) -> Text {
  match self {
    :sign(id) => sign_story(sign_with(palace, id), palace)
    :visitor(id) =>
      visitor_story(palace.crowd.find(id) else panic("a visitor is inside until served"), palace)
    :served(gone) => "Visitor {gone.visitor.id.with_commas()} was served at {counter_name(gone.counter)}, after {gone.waited / ticks_per_second} s in line."
  }
}

fn sign_story(sign: Sign, palace: Palace) -> Text {
  named = sign.board.named
  counted_at = sign.board.counted_at[counters.wing_of(named)] else palace.now
  if not sign.board.is_complete() { return "This sign is waiting for a dove from every wing." }

  news = describe_line(sign.board.lengths[named], palace.now - counted_at)
  "By the doves' news, the shortest line is at {counter_name(named)}: {news}. {truth(named, palace)}"
}

fn visitor_story(visitor: Visitor, palace: Palace) -> Text {
  name = "Visitor {visitor.id.with_commas()}"
  decision = visitor.decision else return "{name} is looking for a sign."
  counter = decision.choice.picked.counter
  ending = match palace.crowd.lines[counter].find_where(waiter => waiter.visitor.id == visitor.id) {
    some(place) => "It's now number {place + 1} in line."
    none => truth(counter, palace)
  }

  "{name} {reasoning(decision, palace.now)} {ending}"
}

fn reasoning(decision: Decision, now: Int) -> Text {
  picked = decision.choice.picked
  news = describe_line(picked.length, now - decision.counted_at)
  match decision.choice.reason {
    :was_named => "trusted a sign that named {counter_name(picked.counter)}: {news}."
    :beat(other) => "compared {with_length(picked)} with {with_length(other)}, and took the first."
    :followed => "followed the person ahead to {counter_name(picked.counter)}."
  }
}

fn with_length(reading: Reading) -> Text { "{counter_name(reading.counter)} ({reading.length})" }

fn truth(counter: Counter, palace: Palace) -> Text {
  coming = palace.crowd.walkers.count(walker => walker.counter() == counter)
  "Now it has {palace.crowd.lines[counter].size} in line, and {coming} on the way."
}
