// The birds in clocking order, as on a club's result sheet.
import fields
import extra/data_table
import ../result { Line }
import ../state
import ../words { exact_clock, signed, stopwatch, two_decimals }
import ./colors { color_of }

const dash = "–"

// The table stays in clocking order, so its figures can be text.
data Entry {
  name: Text,
  bird: Size?,
  rank: Text = dash,
  clocked: Text = dash,
  speed: Text = dash,
  behind: Text = dash,
  at_loft: Text = dash,
}

pub Entry is fields.Fields

pub view ResultCard() {
  live entries = state.race.outcome.lines.map(line => entry_for(line))
  live columns = [
    data_table.column("rank", "Rank", sortable: false),
    data_table.column("name", "Bird", sortable: false),
    data_table.column("clocked", "Clocked", sortable: false),
    data_table.column("speed", "Speed", sortable: false, numeric: true),
    data_table.column("behind", "Behind", sortable: false, numeric: true),
    data_table.column("at_loft", "At the loft", sortable: false, numeric: true),
  ]
  live table = data_table.table(@entries, entry => entry.name, @columns)

  <section class="paper result" aria-label="Result">
    <header class="caption">
      <h2>"Result"</h2>
      <p>
        "Speeds are in m/min, over {state.race.outcome.meters} m. The time at the loft runs from getting home on the chart to the clocking."
      </p>
    </header>
    <data_table.Table table={@table} label="Birds in clocking order" cards={false}>
      view cell(entry, field) {
        if field == "name" { <Name entry={entry}/> } else { "{@table.cell_text(entry, field)}" }
      }
    </data_table.Table>
    if @table.page_count > 1 { <data_table.Footer table={@table}/> }
  </section>
}

view Name(entry: Entry) {
  if entry.bird is some(bird) {
    <span class="entrant bird-{color_of(bird)}"><span class="ring"></span>{entry.name}</span>
  } else {
    {entry.name}<span class="muted">", no record"</span>
  }
}

fn entry_for(line: Line) -> Entry {
  placing = line.placing else return Entry { name: line.name, bird: line.bird }
  Entry {
    name: line.name,
    bird: line.bird,
    rank: "{placing.rank}",
    clocked: exact_clock(state.race.course.release.time, placing.clocking.seconds),
    speed: two_decimals(placing.speed),
    behind: signed(placing.behind),
    at_loft: if line.at_loft is :waited(seconds) { stopwatch(seconds) } else { dash },
  }
}
