// Reads pasted tracker records. Each line is a fix, a header, or "# Name" to name the bird in the
// rows that follow, so several trackers' files can be pasted one after another.
import csv
import time { TimeOfDay }
import ./batches { Label, sort_into_logbooks }
import ./columns { Columns }
import ./place { Place }
import ./stamps { Stamp }

// `time` is in seconds, on the clock of the first record.
pub data Reading { time: Int, place: Place }
pub data Logbook { name: Text, readings: List<Reading> }

pub fn Logbook.goes_past(self, moment: Int) -> Bool { @readings.any(it => it.time > moment) }

pub table Flaw | message: Str {
  cells        | "doesn't have the expected columns"
  bird         | "doesn't say which bird it is"
  time         | "has no time such as 08:15:30 or 2026-06-14 08:15:30"
  place        | "has no latitude and longitude in degrees"
}

pub data BadLine { number: Int, flaw: Flaw }

// With a given release, nothing counts from more than this many seconds before it.
pub const lead_in = 600

// `release` is the time that was given, if any. No reading is then from before the lead-in, so a
// logbook may be empty. `offset` is how far the records' clock is ahead of UTC, if they say.
pub data Records {
  logbooks: List<Logbook>,
  bad_lines: List<BadLine> = [],
  release: Int? = none,
  offset: Int? = none,
}

pub fn read_records(text: Str, release: Stamp? = none) -> Records {
  var reader = Reader { separator: csv.guess_separator(text), given: release }
  var bad_lines = List<BadLine>()
  for index, line in text.replace("\u{feff}", "").lines() {
    reader.read_line(line) catch flaw { bad_lines.push(BadLine { number: index + 1, flaw }) }
  }

  Records {
    logbooks: reader.logbooks(),
    bad_lines,
    release: reader.release,
    offset: reader.first_offset,
  }
}

// This leaves out the dates, so it only suits a race within one day.
pub fn write_records(records: Records) -> Text {
  var writer = csv.Writer.for_programs(',', line_ending: :lf)
  writer.write_row(["bird", "time", "lat", "lon"])
  for logbook in records.logbooks {
    for reading in logbook.readings {
      clock = TimeOfDay.from_ms_since_midnight(reading.time * 1000)
      (latitude, longitude) = (reading.place.latitude, reading.place.longitude)
      writer.write_row([logbook.name, "{clock}", latitude.to_fixed(5), longitude.to_fixed(5)])
    }
  }

  writer.take_text()
}

type Reader {
  separator: csv.Separator,
  columns: Columns = Columns {},
  // For a row that doesn't name its bird.
  label: Label = Label { name: "", ring: "", section: 0, title: "" },
  is_in_heading: Bool = false,
  first_offset: Int? = none,
  readings: Map<Label, List<Reading>> = Map(),
  given: Stamp?,
  // The release that was given, on the first record's clock, and the readings from its lead-in on.
  release: Int? = none,
  recent: Map<Label, List<Reading>> = Map(),
}

// Rows from before the lead-in mustn't even decide the birds' names or their order. They only name
// the birds that have no others.
fn Reader.logbooks(self) -> List<Logbook> {
  whole = sort_into_logbooks(@readings)
  release = @release else return whole
  too_early = whole.filter(logbook => logbook.readings.all(it => it.time < release - lead_in))
  sort_into_logbooks(@recent) + too_early.map(logbook => Logbook { ..logbook, readings: [] })
}

fn Reader.read_line(edit self, line: Str) {
  if line.is_blank() { return }
  if line.strip_prefix("# ") is some(name) {
    if not @is_in_heading {
      @label.section += 1
      @label.title = name.trim()
    }

    @label.name = name.trim()
    @is_in_heading = true
    return
  }

  @is_in_heading = false
  @read_fix(cells_of(line, @separator)) catch flaw {
    separator = csv.guess_separator(line)
    @columns = Columns.from_header(cells_of(line, separator)) else fail flaw
    @separator = separator
  }
}

fn Reader.read_fix(edit self, cells: [Text]) {
  // Extra cells are often decimal commas between commas, which would give a wrong place.
  if cells.find_last_where(text => not text.is_blank()) is some(last) and last >= @columns.count {
    fail Flaw.cells
  }

  // A tracker that can't find the satellites writes blanks or zeros.
  (latitude, longitude) = (cell(cells, @columns.latitude), cell(cells, @columns.longitude))
  if latitude.is_empty() and longitude.is_empty() { return }
  place = Place.from_cells(latitude, longitude) else fail Flaw.place
  if place.latitude == 0.0 and place.longitude == 0.0 { return }

  label = @label_of(cells)
  date = if @columns.date is some(column) { cell(cells, column) } else { "" }
  stamp = Stamp.parse("{date} {cell(cells, @columns.time)}".trim()) else fail Flaw.time
  reading = Reading { time: @on_first_clock(stamp), place }
  @readings.get_or_insert(label, []).push(reading)
  if @release is none { @release = @given?.on_clock(@first_offset) }
  if @release is some(release) and reading.time >= release - lead_in {
    @recent.get_or_insert(label, []).push(reading)
  }
}

fn Reader.label_of(self, cells: [Text]) -> Label {
  var label = @label
  if @columns.bird is some(column) { label.name = cell(cells, column) }
  if @columns.ring is some(column) and cells.get(column) is some(ring) { label.ring = ring.trim() }
  if label.name.is_empty() { label.name = label.ring }
  if label.name.is_empty() { fail Flaw.bird }
  label
}

fn Reader.on_first_clock(edit self, stamp: Stamp) -> Int {
  if @first_offset is none { @first_offset = stamp.offset }
  stamp.on_clock(@first_offset)
}

pub fn cells_of(line: Str, separator: csv.Separator) -> List<Text> {
  var reader = csv.reader(line, separator)
  _ = reader.next() catch _ { fail Flaw.cells }
  reader.row
}

fn cell(cells: [Text], column: Int) -> Str {
  text = cells.get(column) else fail Flaw.cells
  text.trim()
}
