// A tracker may go on reporting after the race has ended. This keeps that apart from its race.
import ./cleaning { Cleaned, clean }
import ./records { Logbook, Reading }

// One bird's record. `whole` is what can be believed of all of it, and `cleaned` of the part that's
// left if it `is_cut`.
pub type Entry {
  pub readonly name: Str,
  sent: [Reading],
  start: Int,
  pub readonly whole: List<Reading>,
  pub readonly cleaned: Cleaned,
  pub readonly is_cut: Bool,
}

// The wait for a `release` that was given needs no note, so its faults aren't counted.
pub fn Entry.new(logbook: Logbook, release: Int?) -> Entry {
  (name, sent, start) = (logbook.name[..], logbook.readings[..], release else Int.min_value())
  cleaned = clean(sent, start: start)
  Entry { name, sent, start, whole: cleaned.readings, cleaned, is_cut: false }
}

pub fn Entry.runs_past(self, end: Int) -> Bool { @sent.any(reading => reading.time > end) }

// A position is judged by those that follow it, so what's left has to be cleaned afresh.
pub fn Entry.until(self, end: Int) -> Entry {
  if not @runs_past(end) { return self }
  in_time = @sent.filter(reading => reading.time <= end)
  Entry { ..self, cleaned: clean(in_time, start: @start), is_cut: true }
}

// Returns the cleaned records that have a reading.
pub fn logbooks_of(entries: [Entry]) -> List<Logbook> {
  entries
    .map(entry => Logbook { name: entry.name, readings: entry.cleaned.readings })
    .filter(logbook => not logbook.readings.is_empty())
}
