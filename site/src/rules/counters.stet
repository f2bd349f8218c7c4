// The palace's petition counters, which are numbered wing by wing.

pub const wing_count = 7
pub const counters_per_wing = 5
pub const counter_count = wing_count * counters_per_wing

pub type Wing = Int where 0 <= it < wing_count
pub type Counter = Int where 0 <= it < counter_count

const wing_names: List<Text> = [
  "Tolls",
  "Patents",
  "Pardons",
  "Titles",
  "Taxes",
  "Borders",
  "Grievances",
]

pub fn wing_of(counter: Counter) -> Wing { counter / counters_per_wing }

pub fn first_in(wing: Wing) -> Counter { wing * counters_per_wing }

pub fn wing_name(wing: Wing) -> Text { wing_names[wing] }

pub fn counter_name(counter: Counter) -> Text {
  "{wing_name(wing_of(counter))} {counter % counters_per_wing + 1}"
}

expect counter_name(0) == "Tolls 1"
expect counter_name(14) == "Pardons 5"
expect counter_name(30) == "Grievances 1"
