// What a person can change: the paths, the signs and the habits.
part of palace

pub fn Palace.lay_carpet(edit self, from: Vec2, to: Vec2) {
  before = routes.survey(@carpets)
  @carpets.lay(from, to)
  @note_paths(before)
}

pub fn Palace.lift_carpet(edit self, from: Vec2, to: Vec2) {
  before = routes.survey(@carpets)
  @carpets.lift(from, to)
  @note_paths(before)
}

// A stroke may have changed nothing, as when it lays a carpet in the garden or lifts bare marble.
fn Palace.note_paths(edit self, floor_before: List<Footing>) {
  if routes.survey(@carpets) != floor_before { @is_rearranged = true }
  @traffic.replan(@carpets, @signs)
}

pub fn Palace.clear_wear(edit self) { @wear = Wear() }

pub type Refusal = not_in_court | too_many_signs | last_sign

pub fn can_stand_sign(at: Vec2) -> Bool { plan.is_in_court(at) and routes.is_open(at) }

// A new sign is blank until its first doves have come.
pub fn Palace.place_sign(edit self, near: Vec2) {
  claim succeeds == (can_stand_sign(plan.nearest_eighth(near)) and old @signs.size < most_signs)
  claim if fails { identical(self, old self) }

  // The new sign stands on the nearest eighth, and the others are as they were.
  spec others = old @signs.size
  claim if succeeds {
    @signs.size == others + 1
      and identical(@signs[others].at, plan.nearest_eighth(near))
      and every i in 0..others { identical(@signs[i], (old @signs)[i]) }
  }

  at = plan.nearest_eighth(near)
  if not can_stand_sign(at) { fail Refusal.not_in_court }
  if @signs.size == most_signs { fail Refusal.too_many_signs }

  @signs.push(news.new_sign(@signs_made, at, @crowd, @now))
  @signs_made += 1
  @is_rearranged = true

  // The palace claims this too. Without this step, that proof takes a long search.
  prove every sign in @signs { can_stand_sign(sign.at) }
}

pub fn Palace.move_sign(edit self, id: Int, near: Vec2) {
  claim succeeds == can_stand_sign(plan.nearest_eighth(near))
  claim if fails { identical(self, old self) }

  // No sign is added or lost. This one is the same sign in its new place, and the others are as
  // they were.
  claim @signs.size == old @signs.size and @now == old @now
  claim every i, earlier in old @signs {
    if succeeds and earlier.id == id {
      identical(@signs[i].at, plan.nearest_eighth(near)) and @signs[i].is_same_sign_as(earlier)
    } else {
      identical(@signs[i], earlier)
    }
  }

  to = plan.nearest_eighth(near)
  if not can_stand_sign(to) { fail Refusal.not_in_court }
  index = @signs.find_where(sign => sign.id == id) else return
  if is_same_place(@signs[index].at, to) { return }
  @signs[index].move_to(to)
  @is_rearranged = true
  @traffic.replan(@carpets, @signs)
}

// The palace's claims compare places by `identical`, which tells 0.0 from -0.0 where `==` doesn't.
// Comparing bits is the way for code to ask the same question.
fn is_same_place(a: Vec2, b: Vec2) -> Bool {
  claim result == identical(a, b)

  a.x.bits() == b.x.bits() and a.y.bits() == b.y.bits()
}

pub fn Palace.remove_sign(edit self, id: Int) {
  claim fails == every sign in old @signs { sign.id == id or not sign.board.is_complete() }
  claim if fails {
    identical(self, old self)
  } else {
    every sign in @signs { sign.id != id }
  }

  // Every other sign stays up, with its news.
  claim every earlier in old @signs {
    earlier.id == id or any sign in @signs { identical(sign, earlier) }
  }

  index = @signs.find_where(sign => sign.id == id) else return
  if not @signs.any(sign => sign.id != id and sign.board.is_complete()) { fail Refusal.last_sign }
  @signs.remove(index)
  @is_rearranged = true
  @traffic.replan(@carpets, @signs)
}

// A stroke of a brush teaches the visitors that it passes over, and any gate too.
pub fn Palace.teach(edit self, habit: Habit, from: Vec2, to: Vec2) {
  claim @crowd.has_only_learned(habit, old @crowd)

  @crowd.teach(habit, at => brush.covers(at, from, to))
  for gate, edit lesson in @lessons {
    if brush.covers_gate(gate, from, to) { lesson = habit }
  }
}

pub fn Palace.teach_everyone(edit self, habit: Habit) {
  claim @crowd.has_only_learned(habit, old @crowd)

  @crowd.teach(habit, _ => true)
  @lessons.fill(habit)
}
