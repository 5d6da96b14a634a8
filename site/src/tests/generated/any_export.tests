// Generates the files that a team's trackers export, so it's known whose each row is.
import ../../input/records { read_records }

// With only two names, birds often share one.
type Name = blauwe | vosje

// Where a file says which bird it is. With `:commented`, a comment follows the file's name.
type Layout = ring_and_name | ring_only | name_column | file_name | commented
type Download = whole | twice | halves | overlapping

data Pigeon { name: Name, download: Download, is_in_step: Bool }
type Team = List<Pigeon> where 1 <= it.size <= 4

// Each bird's rows are known by their longitude, which is its number.
fn export(number: Int, pigeon: Pigeon, layout: Layout, from: Int, to: Int) -> Text {
  name = pigeon.name.name
  (opening, cells) = match layout {
    :ring_and_name => ("# log\nname,ring,", "{name},{number},")
    :ring_only => ("# log\nname,ring,", ",{number},")
    :name_column => ("# log\nname,", "{name},")
    :file_name => ("# {name}\n", "")
    :commented => ("# {name}\n# GPS log\n", "")
  }

  second = if pigeon.is_in_step { 0 } else { 10 * number }
  rows = List.filled_by(to - from, i => "{cells}00:0{from + i}:{second.zero_pad(2)},50,{number}\n")
  "{opening}time,lat,lon\n{rows.join("")}"
}

test "each bird gets all of its own rows, no others, and a name of its own" (
  team: Team,
  layout: Layout,
) {
  var earlier = "", later = ""
  for number, pigeon in team {
    // Nothing says which of two namesakes half a record belongs to.
    is_known = layout is :ring_and_name | :ring_only
      or (layout != :commented and team.count(other => other.name == pigeon.name) == 1)
    (first_end, second_start) = match pigeon.download {
      :halves if is_known => (3, 3)
      :overlapping if is_known => (4, 2)
      :twice => (6, 0)
      else => (6, 6)
    }

    earlier.add(export(number, pigeon, layout, 0, first_end))
    later.add(export(number, pigeon, layout, second_start, 6))
  }

  logbooks = read_records(earlier + later).logbooks
  expect Set.of(logbooks.map(logbook => logbook.name)).size == logbooks.size == team.size
  for number, logbook in logbooks {
    expect logbook.readings.all(reading => reading.place.longitude == F64(number))
    expect Set.of(logbook.readings.map(reading => reading.time)).size == 6
  }
}
