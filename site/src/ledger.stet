// The figures beside the palace: who is where, how long each habit waits, and how the lines have
// risen and fallen in each wing.
import ./rules/chronicle { seconds_averaged, seconds_kept }
import ./rules/counters { wing_count }
import ./rules/crowd { Headcount }
import ./rules/habits { Habit }
import ./rules/palace { Palace, ticks_per_second }

// A wait of this many seconds fills its bar.
const longest_wait = 45.0

// The chart has a row for each wing, and a ridge may rise a little way into the row above. The
// highest stands for `usual_peak` visitors, or for more if a wing has had more.
const row_height = 12
const highest_ridge = 20.0
const usual_peak = 600

// `waits` has the seconds for each habit, and `tides` has each wing's history.
pub data Ledger { headcount: Headcount, waits: List<F64?>, tides: List<List<Int>> }

pub fn Ledger.new(palace: Palace) -> Ledger {
  Ledger {
    headcount: palace.crowd.headcount(),
    waits: Habit.all.map(
      habit => palace.chronicle.average_wait(habit).map(ticks => ticks / ticks_per_second)
    ),
    tides: List.filled_by(wing_count, wing => palace.chronicle.waiting_in(wing)),
  }
}

pub table plural(habit: Habit) -> Str {
  :trust   => "Trusters"
  :compare => "Comparers"
  :follow  => "Followers"
}

pub view Sum(headcount: Headcount) {
  <p class="sum">
    <span><b>{headcount.arrived.with_commas()}</b>" arrived"</span>
    " = "
    <span><b>{headcount.walking.with_commas()}</b>" walking"</span>
    " + "
    <span><b>{headcount.waiting.with_commas()}</b>" waiting"</span>
    " + "
    <span><b>{headcount.served.with_commas()}</b>" served"</span>
  </p>
}

pub view Waits(waits: [F64?]) {
  <h2>"Average wait " <small>"last {seconds_averaged} s"</small></h2>
  <ul class="waits">
    for habit in Habit.all {
      wait = waits[Int(habit)]
      <li class="habit-{habit.name}">
        "{plural(habit)} "
        <span class="bar">
          <span style.width="{min((wait else 0.0) / longest_wait, 1.0) * 100.0}%"></span>
        </span>
        <b>
          if wait is some(seconds) { "{seconds.to_fixed(0)} s" } else { "–" }
        </b>
      </li>
    }
  </ul>
}

pub view Tides(tides: [List<Int>]) {
  peak = max(tides.filter_map(history => history.max()).max() else 0, usual_peak)

  <h2>"Waiting in each wing " <small>"last {seconds_kept / 60} min"</small></h2>
  <svg
    class="tides"
    viewBox="-50 -8 240 96"
    role="img"
    aria-label="A chart of how many have waited in each wing"
  >
    for wing in 0..wing_count {
      baseline = (wing + 1) * row_height
      <text x="-50" y={baseline}>{counters.wing_name(wing)}</text>
      <path d={ridge(tides[wing], baseline, peak)}/>
    }
  </svg>
}

// The latest second is at the right-hand edge.
fn ridge(history: [Int], baseline: Int, peak: Int) -> Text {
  var path = "M0 {baseline}H{x_of(history.size - 1)}"
  for k, waiting in history {
    y = F64(baseline) - F64(waiting) / F64(peak) * highest_ridge
    path.add("L{x_of(history.size - 1 - k)} {y.to_fixed(1)}")
  }

  path + "V{baseline}Z"
}

fn x_of(seconds_ago: Int) -> Text {
  (190.0 * (1.0 - F64(seconds_ago) / (seconds_kept - 1))).to_fixed(1)
}

expect ridge([800, 0, 200], 24, 800) == "M0 24H186.8L186.8 4.0L188.4 24.0L190.0 19.0V24Z"
