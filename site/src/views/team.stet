// Every bird's lost time between the cursors, side by side.
import fields
import extra/data_table
import ../account { account_for }
import ../cursors
import ../rules/ledger { Cause, Ledger }
import ../state
import ../words { clock, km, signed, stopwatch }
import ./colors { color_of }

// The figures are none if the bird's record ends before the first cursor.
data TeamRow { bird: Size, name: Text, loss: Ledger?, total: Int?, silent: Int? }
pub TeamRow is fields.Fields

pub view Team() {
  live rows = List.filled_by(state.race.birds().size, bird => row_for(bird))
  live longest_bar = @rows.map(row => bar_seconds(row.loss else Ledger {})).max() else 0
  live columns = [
    data_table.column("name", "Bird"),
    data_table.column("bird", "Home"),
    data_table.column("loss.resting", Cause.resting.label, cell_class: "resting"),
    data_table.column("loss.wandering", Cause.wandering.label, cell_class: "wandering"),
    data_table.column("loss.flying", Cause.slower.label, cell_class: "slower"),
    data_table.column("total", "Lost", cell_class: "lost"),
    data_table.column("silent", "Silent", cell_class: "silence"),
  ]
  live table = data_table.table(@rows, row => row.name, @columns, default_sort: "bird")

  <section class="paper team" aria-label="Team">
    <header class="caption">
      <h2>"The whole team"</h2>
      <p>
        "Time lost from {km(cursors.stretch.from)} to {km(cursors.stretch.to)} km. A minus is time won back on the leader."
      </p>
    </header>
    <data_table.Table table={@table} label="Lost time by bird" cards={false} class="pin-first">
      view cell(row, field) {
        <Cell row={row} field={field} longest_bar={@longest_bar}/>
      }
    </data_table.Table>
    if @table.page_count > 1 { <data_table.Footer table={@table}/> }
  </section>
}

view Cell(row: TeamRow, field: Str, longest_bar: Int) {
  match field {
    "name" => {
      <button
        class="plain bird-{color_of(row.bird)}"
        aria-pressed={row.bird == state.chosen}
        on.click={state.choose(row.bird)}
      >
        <span class="ring"></span>{row.name}
      </button>
    }
    "bird" => <span class="arrival">{arrival(row.bird)}</span>
    "total" => {
      <span class="with-bar">
        <span class="bar">
          for cause in Cause.all {
            seconds = max(0, row.loss?.due_to(cause) else 0)
            <span
              class="cause-{cause.name}"
              style.width="{100 * seconds / max(60, longest_bar)}%"
            ></span>
          }
        </span>
        {figure(row.total)}
      </span>
    }
    "loss.resting" => "{figure(row.loss?.resting)}"
    "loss.wandering" => "{figure(row.loss?.wandering)}"
    "loss.flying" => "{figure(row.loss?.flying)}"
    else => if row.silent is some(seconds) and seconds > 0 { {stopwatch(seconds)} } else { "–" }
  }
}

fn row_for(bird: Size) -> TeamRow {
  account = account_for(state.race.standings, bird, cursors.stretch)
  name = state.race.birds()[bird].name
  TeamRow { bird, name, loss: account?.loss, total: account?.loss.total(), silent: account?.silent }
}

fn arrival(bird: Size) -> Text {
  time = state.race.arrival(bird) else return "to {km(state.race.birds()[bird].last_mark())} km"
  clock(state.race.course.release.time, time)
}

fn figure(seconds: Int?) -> Text { seconds.map(signed) else "–" }

// A bar shows only what was lost, and not what was won back.
fn bar_seconds(loss: Ledger) -> Int { Cause.all.sum(cause => max(0, loss.due_to(cause))) }
