// The three ways of choosing a counter.
import random { Rng }
import ./board { Board }
import ./counters { Counter, counter_count }

pub type Habit = trust | compare | follow

// Two different counters, for a visitor to compare.
pub data Pair { first: Counter, second: Counter } where first != second

pub fn Pair.draw(edit rng: Rng) -> Pair {
  first = rng.below(counter_count)
  other = rng.below(counter_count - 1)
  Pair { first, second: if other < first { other } else { other + 1 } }
}

// A counter, and the length that a sign gave for its line.
pub data Reading { counter: Counter, length: Size }

pub type Reason = was_named | beat(Reading) | followed

pub data Choice { picked: Reading, reason: Reason }

// A visitor's habit, its sign's board and the luck of the draw are all that go into a choice.
pub fn choose(habit: Habit, board: Board, pair: Pair) -> Choice {
  spec picked = result.picked.counter
  spec is_shortest = every length in board.lengths { board.lengths[picked] <= length }

  claim result.picked.length == board.lengths[picked]
  claim if habit == :trust { picked == board.named and is_shortest }
  claim if habit == :compare {
    (picked == pair.first or picked == pair.second)
      and board.lengths[picked] <= board.lengths[pair.first]
      and board.lengths[picked] <= board.lengths[pair.second]
  }

  // The line that a comparer beat is the other of its pair, with the figure that the board gave.
  claim if habit == :compare {
    result.reason is :beat(other)
      and other.counter == (if picked == pair.first { pair.second } else { pair.first })
      and other.length == board.lengths[other.counter]
  }

  claim if habit == :follow { picked == (board.person_ahead() else board.named) }
  claim (result.reason == :followed) == (habit == :follow and board.person_ahead() is not none)
  claim (result.reason is :beat(_)) == (habit == :compare)

  match habit {
    :trust => trust(board)
    :compare => compare(reading(board, pair.first), reading(board, pair.second))
    :follow => follow(board)
  }
}

fn reading(board: Board, counter: Counter) -> Reading {
  Reading { counter, length: board.lengths[counter] }
}

fn trust(board: Board) -> Choice {
  Choice { picked: reading(board, board.named), reason: :was_named }
}

fn compare(first: Reading, second: Reading) -> Choice {
  (shorter, longer) = if second.length < first.length { (second, first) } else { (first, second) }
  Choice { picked: shorter, reason: :beat(longer) }
}

// With nobody to follow, a follower has to trust the sign.
fn follow(board: Board) -> Choice {
  counter = board.person_ahead() else return trust(board)
  Choice { picked: reading(board, counter), reason: :followed }
}
