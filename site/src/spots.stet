// Finds the sign that a person sees at a spot in the palace.
import shading { Vec2, vec2 }
import ./picture/signposts {
  base_radius, board_center, frame_half_size, post_center, post_half_size, words_base,
}
import ./rules/palace { Palace }
import ./rules/plan
import ./rules/signs { Sign }

// Which sign it is, and where it stands.
pub data SignPlace { id: Int, at: Vec2 }

pub fn places_of(signs: [Sign]) -> List<SignPlace> {
  signs.map(sign => SignPlace { id: sign.id, at: sign.at })
}

// The size of each sign's words in tiles, by its id. The browser lays them out, so only the page
// can measure them.
pub type WordSizes = Map<Int, Vec2>

// A place, and the signs' words as they were showing when it was pointed at.
pub data Spot { at: Vec2, words: WordSizes }

// Words lie over every board, and later ones over earlier.
pub fn Spot.sign_among(self, signs: [SignPlace]) -> SignPlace? {
  signs.last_where(sign => @words.get(sign.id) is some(size) and are_words_at(sign.at, size, @at))
    else signs[try find_in_front(signs.map(sign => sign.at), @at)]
}

// The id of the palace's sign that's here.
pub fn Spot.sign_in(self, palace: Palace) -> Int? { @sign_among(places_of(palace.signs))?.id }

// They count as reaching the frame, so that no press falls between the two.
fn are_words_at(foot: Vec2, size: Vec2, at: Vec2) -> Bool {
  (at.x - foot.x).abs() < size.x / 2
    and words_base(foot).y - size.y < at.y <= board_center(foot).y - frame_half_size.y
}

// Which sign is drawn in front at a place, or else which one's post is near it.
fn find_in_front(feet: [Vec2], at: Vec2) -> Int? {
  order = signposts.back_to_front(feet)
  drawn = order.last_where(index => is_drawn_at(feet[index], at))
  if drawn is not none { return drawn }
  order.last_where(index => (at - feet[index] + vec2(0, 0.7)).length() < 1.5)
}

fn is_drawn_at(foot: Vec2, at: Vec2) -> Bool {
  plan.outside_box(at, board_center(foot), frame_half_size) < 0
    or plan.outside_box(at, post_center(foot), post_half_size) < 0
    or (at - foot).length() < base_radius
}
