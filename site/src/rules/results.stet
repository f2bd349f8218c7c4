// The table of finished trials.
import ./design { Design, Layout }
import ./tally { Figures }

const most_rows = 8

pub data Row { number: Int, design: Design, figures: Figures }

pub type Results { pub readonly rows: List<Row> = [], finished: Int = 0 }
  claim @rows.size <= 8 and @finished >= 0
  // The rows are in the order that they finished, and no number is ever used again.
  claim every later, row in @rows {
    1 <= row.number <= @finished
      and every earlier in 0..later { @rows[earlier].number < row.number }
  }
  claim every method except [add] { @finished == old @finished }

pub fn Results.new() -> Results {
  claim result.rows.is_empty() and result.finished == 0

  Results {}
}

pub type Objection = no_visitors | no_room

// Why this design can't be tried now, if it can't.
pub fn Results.objection_to(self, design: Design) -> Objection? {
  claim (result is none) == (design.settings.arrivals > 0 and @rows.size < 8)

  if design.settings.arrivals == 0 { return :no_visitors }
  if @rows.size == most_rows { :no_room } else { none }
}

pub fn Results.add(edit self, design: Design, figures: Figures) {
  require @rows.size < most_rows

  claim @finished == old @finished + 1
  claim identical(@rows[..], old @rows + [Row { number: @finished, design, figures }])

  @finished += 1
  @rows.push(Row { number: @finished, design, figures })
}

pub fn Results.remove(edit self, number: Int) {
  claim identical(@rows[..], (old @rows).filter(row => row.number != number))

  @rows.retain(row => row.number != number)
}

// Only trials with the same arrivals faced the same crowd, so only those are compared.
pub fn Results.is_best(self, row: Row) -> Bool {
  claim result
    == ((any other in @rows { are_rivals(row, other) }) and every other in @rows {
      if are_rivals(row, other) {
        row.figures.in_all < other.figures.in_all
          or (row.figures.in_all == other.figures.in_all and row.number < other.number)
      }
    })

  var is_compared = false
  for other in @rows {
    if other.number == row.number or other.arrivals() != row.arrivals() { continue }
    if (other.figures.in_all, other.number) < (row.figures.in_all, row.number) { return false }
    is_compared = true
  }

  is_compared
}

// Two rows that faced the same crowd are never both marked.
pub proof fn marks_one_rival(results: Results, first: Int, second: Int) {
  require 0 <= first < second < results.rows.size

  spec rows = results.rows
  claim if rows[first].design.settings.arrivals == rows[second].design.settings.arrivals {
    not (results.is_best(rows[first]) and results.is_best(rows[second]))
  }
}

fn Row.arrivals(self) -> Size { @design.settings.arrivals }

spec fn are_rivals(row: Row, other: Row) -> Bool {
  row.number != other.number and row.design.settings.arrivals == other.design.settings.arrivals
}

pub fn Results.has_layout(self, layout: Layout) -> Bool {
  claim result == any row in @rows { row.design.layout.is_same_as(layout) }

  @rows.any(row => row.design.layout.is_same_as(layout))
}
