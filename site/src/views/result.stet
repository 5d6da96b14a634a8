// The birds in clocking order, as on a club's result sheet.
import fields
import extra/data_table
import ../result { Line }
import ../state
import ../words { exact_clock, signed, stopwatch, two_decimals }
import ./colors { color_of }

const dash = "–"

// The table stays in clocking order, so its figures can be text.
data ResultRow {
  name: Text,
  bird: Size?,
  rank: Text = dash,
  clocked: Text = dash,
  speed: Text = dash,
  behind: Text = dash,
  at_loft: Text = dash,
}

pub ResultRow is fields.Fields

pub view ResultCard() {
  live rows = state.race.outcome.lines.map(line => row_for(line))
  live columns = [
    data_table.column("rank", "Rank", sortable: false),
    data_table.column("name", "Bird", sortable: false),
    data_table.column("clocked", "Clocked", sortable: false),
    data_table.column("speed", "Speed", sortable: false, numeric: true),
    data_table.column("behind", "Behind", sortable: false, numeric: true),
    data_table.column("at_loft", "At the loft", sortable: false, numeric: true),
  ]
  live table = data_table.table(@rows, row => row.name, @columns)

  <section class="paper result" aria-label="Result">
    <header class="caption">
      <h2>"Result"</h2>
      <p>
        "Speeds are in m/min, over {state.race.outcome.meters} m. The time at the loft runs from getting home on the chart to the clocking."
      </p>
    </header>
    <data_table.Table table={@table} label="Birds in clocking order" cards={false}>
      view cell(row, field) {
        if field == "name" { <Name row={row}/> } else { "{@table.cell_text(row, field)}" }
      }
    </data_table.Table>
    if @table.page_count > 1 { <data_table.Footer table={@table}/> }
  </section>
}

view Name(row: ResultRow) {
  if row.bird is some(bird) {
    <span class="entrant bird-{color_of(bird)}"><span class="ring"></span>{row.name}</span>
  } else {
    {row.name}<span class="muted">", no record"</span>
  }
}

fn row_for(line: Line) -> ResultRow {
  placing = line.placing else return ResultRow { name: line.name, bird: line.bird }
  ResultRow {
    name: line.name,
    bird: line.bird,
    rank: "{placing.rank}",
    clocked: exact_clock(state.race.course.release.time, placing.clocking.seconds),
    speed: two_decimals(placing.speed),
    behind: signed(placing.behind),
    at_loft: if line.at_loft is :waited(seconds) { stopwatch(seconds) } else { dash },
  }
}
