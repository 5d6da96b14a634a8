// One bird's record may come in several files, and several birds may go by one name. This works out
// which rows belong together.
import ../rules/span { Span }
import ./records { Logbook, Reading }

// What's known of whose a row is. Each run of "# " lines begins a section, and `title` is the first
// of them, which for an added file is its name.
pub data Label { name: Text, ring: Text, section: Int, title: Text }

// The rows that have one label.
type Batch { label: Label, readings: List<Reading>, span: Span }

pub fn sort_into_logbooks(rows: Map<Label, List<Reading>>) -> List<Logbook> {
  var birds = List<List<Batch>>(), namesakes = Map<Text, List<Int>>()
  for label, readings in rows {
    batch = Batch(label, readings)
    edit known = namesakes.get_or_insert(label.name, [])
    if known.first_where(bird => birds[bird].all(other => other.fits(batch))) is some(bird) {
      birds[bird].push(batch)
    } else {
      known.push(birds.size)
      birds.push([batch])
    }
  }

  var logbooks = List<Logbook>(), taken = Set.of(namesakes.keys())
  for batches in birds {
    label = batches[0].label
    name = if namesakes.get(label.name)?.size == 1 { label.name } else { label.longer_name(taken) }
    taken.add(name)
    logbooks.push(Logbook { name, readings: batches.flat_map(batch => batch.readings) })
  }

  logbooks
}

fn Batch.new(label: Label, readings: [Reading]) -> Batch {
  times = readings.map(reading => reading.time).sorted()
  Batch { label, readings, span: Span { from: times[0], to: times[times.size - 1] } }
}

// Two files of one tracker either follow each other, or have the same rows where they overlap.
fn Batch.fits(self, other: Batch) -> Bool {
  (ring, other_ring) = (@label.ring, other.label.ring)
  if not ring.is_empty() and not other_ring.is_empty() and ring != other_ring { return false }
  overlapping = other.readings.filter(reading => @span.has(reading.time))
  if overlapping.is_empty() { return true }
  by_time = @readings.group_by(reading => reading.time)
  overlapping.all(reading => by_time.get(reading.time)?.has(reading) else false)
}

fn Label.longer_name(self, taken: Set<Text>) -> Text {
  hint = if @ring.is_empty() { @title } else { @ring }
  var name = if hint.is_empty() or hint == @name { @name } else { "{@name} ({hint})" }
  var number = 0
  while taken.has(name) {
    number += 1
    name = "{@name} ({number})"
  }

  name
}
