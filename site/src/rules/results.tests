import ./palace { Palace, Settings }
import ./samples { figures_of_three_visitors }

fn design_with(arrivals: Size) -> Design {
  Design { ..Palace(1).design(), settings: Settings { arrivals } }
}

// Each trial is given as its arrivals and its time in all.
fn results_of(trials: [(Size, Int)]) -> Results {
  var results = Results()
  for (arrivals, in_all) in trials {
    results.add(design_with(arrivals), Figures { ..figures_of_three_visitors(), in_all })
  }

  results
}

fn best_in(results: Results) -> List<Int> {
  results.rows.filter(row => results.is_best(row)).map(row => row.number)
}

test "the best of each rate of arrivals is marked, the earliest in a tie, and never a lone row" {
  expect best_in(results_of([(42, 300)])) == []
  var results = results_of([(42, 350), (42, 350), (42, 200), (20, 150), (9, 120), (9, 119)])
  expect best_in(results) == [3, 6]
  results.remove(3)
  results.remove(5)
  expect best_in(results) == [1]
}

test "a number isn't used again, even after every row has been removed" {
  var results = results_of([(42, 1), (42, 2)])
  results.remove(2)
  results.remove(1)
  results.add(design_with(42), figures_of_three_visitors())
  expect results.rows.map(row => row.number) == [3]
}

test "a trial is refused with no arrivals, or with eight rows" {
  var results = results_of(List.filled(8, (Size(42), 300)))
  expect results.objection_to(design_with(1)) == :no_room
  results.remove(4)
  expect results.objection_to(design_with(1)) is none
  expect results.objection_to(design_with(0)) == :no_visitors
}
