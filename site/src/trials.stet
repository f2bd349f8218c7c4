// The trial that's running, and the results of those that have finished.
import worker
import widgets/toasts
import ./controls
import ./rules/design { Design }
import ./rules/results { Objection, Results }
import ./rules/trial { Trial }

// A trial says how far it has got after this many ticks.
const ticks_between_reports = 100

pub var results = Results()
pub var percent = 0
pub var shows_table = false

var has_new_row = false

// The trial has a copy of the design and a thread of its own, so it can't touch the page's palace.
pub action run(design: Design) {
  skip if running

  if @results.objection_to(design) is some(objection) { return toasts.show(explain(objection)) }

  @percent = 0
  var kept = await worker.keep(() => Trial(design))
    else return toasts.show("The trial couldn't be started. Check your connection, and try again.")
  loop {
    match await kept.run((edit trial) => trial.advance(ticks_between_reports)) {
      :running(served) => @percent = served
      :over(figures) => {
        @results.add(design, figures)
        @has_new_row = true
        return
      }
    }
  }
}

table explain(objection: Objection) -> Str {
  :no_visitors => "A trial needs visitors. Turn up the arrivals."
  :no_room     => "There's room for eight trials. Remove one first."
}

// The table mustn't cover a question that's waiting for its answer.
task show_new_row {
  run while @has_new_row and not controls.offer_to_discard.running

  @has_new_row = false
  open_table()
  if @results.rows.last() is some(row) { Window.scroll_into_view("trial-{row.number}") }
}

pub fn open_table() { @shows_table = true }

pub fn close_table() { @shows_table = false }

pub fn bring_back(number: Int) {
  row = @results.rows.first_where(row => row.number == number) else panic("it has no such row")
  controls.reopen(:bring_back(row.design))
}

pub fn remove(number: Int) { @results.remove(number) }
