// The notice that's up while the palace is full.
import ./rules/counters { counter_name }
import ./rules/crowd { Crowd, Line }

pub data Fullness { longest: Line? }

pub fn of_crowd(crowd: Crowd) -> Fullness? {
  claim (result is not none) == crowd.is_full

  if crowd.is_full { Fullness { longest: crowd.longest_line() } } else { none }
}

// Only the first sentence is announced, or a screen reader would read out every new figure.
pub view Notice(fullness: Fullness) {
  <p class="notice">
    <b role="alert">"The palace is full, and the gates are holding people back."</b>
    if fullness.longest is some(line) {
      " The longest line is {counter_name(line.counter)}, with {line.length.with_commas()} waiting. Teach them a new habit, and they'll choose again."
    }
  </p>
}
