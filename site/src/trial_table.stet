// The table of trials, and the button that runs one.
import fields
import extra/data_table
import widgets/dialog { Dialog }
import ./controls
import ./ledger { plural }
import ./rules/habits { Habit }
import ./rules/results { Row }
import ./sketch { Sketch, SketchMap }
import ./trials

// A row as it's printed.
data Entry {
  number: Int,
  is_best: Bool,
  sketch: Sketch,
  gates: List<Habit>,
  doves: Int,
  arrivals: Int,
  visitors: Text,
  longest_line: Text,
  walking: Text,
  waiting: Text,
  in_all: Text,
  trust: Text,
  compare: Text,
  follow: Text,
}

Entry is fields.Fields

fn Entry.new(row: Row, is_best: Bool) -> Entry {
  (figures, settings) = (row.figures, row.design.settings)
  Entry {
    number: row.number,
    is_best,
    sketch: Sketch(row.design.layout),
    gates: row.design.lessons,
    doves: settings.dove_speed,
    arrivals: settings.arrivals,
    visitors: figures.visitors.with_commas(),
    longest_line: figures.longest_line.with_commas(),
    walking: seconds(figures.walking),
    waiting: seconds(figures.waiting),
    in_all: seconds(figures.in_all),
    trust: seconds(figures.by_habit[Int(Habit.trust)]),
    compare: seconds(figures.by_habit[Int(Habit.compare)]),
    follow: seconds(figures.by_habit[Int(Habit.follow)]),
  }
}

fn seconds(average: Int?) -> Text {
  tenths = average else return "–"
  "{(tenths / 10).with_commas()}.{tenths % 10} s"
}

fn figure_column(field: Str, label: Str) -> data_table.Column {
  data_table.column(field, label, sortable: false, numeric: true)
}

fn columns() -> List<data_table.Column> {
  [
    data_table.column("title", "Trial", has_data: false),
    data_table.column("map", "Map", has_data: false),
    data_table.column("gates", "Gates", has_data: false),
    figure_column("doves", "Dove speed"),
    figure_column("arrivals", "Arrivals"),
    figure_column("visitors", "Visitors"),
    figure_column("longest_line", "Longest line"),
    figure_column("walking", "Walking"),
    figure_column("waiting", "Waiting"),
    figure_column("in_all", "In all"),
  ]
    + Habit.all.map(habit => figure_column(habit.name, plural(habit)))
    + [data_table.column("buttons", "", has_data: false)]
}

pub view TrialTable() {
  live entries = trials.results.rows.map(row => Entry(row, trials.results.is_best(row)))
  live table = data_table.table(@entries, entry => "{entry.number}", columns())

  <Dialog class="trials" aria-label="Trials" on.close={trials.close_table()}>
    <header>
      <h2 id="trials-heading" tabindex="-1" autofocus>"Trials"</h2>
      if not @entries.is_empty() { <small>"Times are averages, from gate to desk."</small> }
    </header>
    if @entries.is_empty() {
      <p>
        "A trial tries your design in an empty palace of its own: your paths, your signs, the gates' habits and both sliders. Visitors come for two minutes, and each is timed from the gate to the desk. Trials with the same arrivals get the same crowd, so you can see whether a change helped."
      </p>
    } else {
      <data_table.Table table={@table} label="Trials" cards={false} class="trial-rows">
        view row(index, row) {
          <data_table.TableRow
            table={@table}
            index={index}
            row={row}
            id="trial-{row.record.number}"
          >
            view cell(entry, field) {
              match field {
                "title" => <Title entry={entry}/>
                "map" => <SketchMap sketch={entry.sketch}/>
                "gates" => <Gates habits={entry.gates}/>
                "buttons" => <RowButtons number={entry.number}/>
                else => "{@table.cell_text(entry, field)}"
              }
            }
          </data_table.TableRow>
        }
      </data_table.Table>
    }
    <footer><RunButton/><button on.click={trials.close_table()}>"Close"</button></footer>
  </Dialog>
}

view Title(entry: Entry) {
  <b>"Trial {entry.number}"</b>
  if entry.is_best { " " <span class="badge primary">"Best"</span> }
}

const gate_names: List<Text> = ["West", "Middle", "East"]

view Gates(habits: [Habit]) {
  <ul class="gates">
    for gate, habit in habits key gate {
      <li>"{gate_names[gate]} " <b class="habit-{habit.name}">{habit.name}</b></li>
    }
  </ul>
}

view RowButtons(number: Int) {
  // The button goes with its row, so the focus has to go somewhere else.
  fn remove() {
    trials.remove(number)
    Window.focus("trials-heading")
  }

  <div class="row-buttons">
    <button
      class="small"
      aria-label="Bring back trial {number}"
      on.click={trials.bring_back(number)}
    >
      "Bring back"
    </button>
    <button class="ghost small" aria-label="Remove trial {number}" on.click={remove()}>
      "Remove"
    </button>
  </div>
}

// While a trial runs, this shows its progress and cancels it. It stays one button of one size, so
// that it keeps the focus and the palace doesn't move.
pub view RunButton() {
  live is_running = trials.run.running

  <span class="run">
    <button
      on.click={
        // A double click would cancel the trial that it had just started.
        if event.click_count > 1 { return }
        if @is_running { trials.run.stop() } else { controls.ask(:run_trial) }
      }
      aria-label={if @is_running { "Cancel the trial" } else { "Run a trial" }}
    >
      if @is_running { "Cancel {trials.percent}%" } else { "Run a trial" }
    </button>
    if @is_running {
      <progress aria-label="Trial" max="100" value={trials.percent}></progress>
    }
  </span>
}
