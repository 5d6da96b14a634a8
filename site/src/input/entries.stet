// A tracker may report before the release, once its bird is home, and after the race has ended.
// This keeps all that apart from its race.
import ../rules/span { Span }
import ./cleaning { Cleaned, any_time, clean }
import ./course { Course }
import ./records { Logbook, Reading }

// One bird's record. `whole` is what can be believed of all of it, and `cleaned` of the part up to
// `end`, which is less if it `is_cut`.
pub type Entry {
  pub readonly name: Str,
  sent: [Reading],
  start: Int,
  end: Int = Int.max_value(),
  pub readonly whole: List<Reading>,
  pub readonly cleaned: Cleaned,
  pub readonly is_cut: Bool,
}

// The wait for a `release` that was given needs no note, so its faults aren't counted.
pub fn Entry.new(logbook: Logbook, release: Int?) -> Entry {
  (name, sent, start) = (logbook.name[..], logbook.readings[..], release else Int.min_value())
  cleaned = clean(sent, start: start)
  Entry { name, sent, start, whole: cleaned.readings, cleaned, is_cut: false }
}

pub fn Entry.runs_past(self, end: Int) -> Bool { @sent.any(reading => reading.time > end) }

// A position is judged by those that follow it, so what's left has to be cleaned afresh.
pub fn Entry.until(self, end: Int) -> Entry {
  if not @runs_past(end) { return self }
  in_time = @sent.filter(reading => reading.time <= end)
  Entry { ..self, end, cleaned: clean(in_time, start: @start), is_cut: true }
}

// Only the course says which readings are the bird's race, and its freezes are judged by those.
pub fn Entry.on(self, course: Course) -> Entry {
  var entry = self, home = @got_home(course) else @end
  loop {
    entry.cleaned = @cleaned_for(Span { from: course.release.time, to: home })

    // That may bear out an earlier position at home, which had looked wild.
    sooner = entry.got_home(course) else home
    if sooner >= home { return entry }
    home = sooner
  }
}

// Leaves out what came once the bird was home, which only shows what was wild before.
pub fn Entry.until_home(self, course: Course) -> Entry {
  home = @got_home(course) else return self
  var cleaned = @cleaned_for(Span { ..any_time, to: home })
  cleaned.readings.retain(reading => reading.time <= home)
  Entry { ..self, cleaned }
}

fn Entry.cleaned_for(self, race: Span) -> Cleaned {
  if @sent.all(reading => race.has(reading.time)) { return @cleaned }
  clean(@sent.filter(reading => reading.time <= @end), start: @start, race: race)
}

// Returns the time of its first position at home. That may have been thinned out, or taken for
// frozen, so it's enough that the one before or after it is believed to be near.
fn Entry.got_home(self, course: Course) -> Int? {
  believed = @cleaned.readings[..]
  at_home = @sent.filter(it => course.release.time < it.time <= @end and course.is_home(it.place))
  at_home
    .sorted_by(it => it.time)
    .first_where(reading => {
      next = believed.partition_point(it => it.time < reading.time)
      beside = believed[max(0, next - 1)..min(next + 1, believed.size)]
      beside.any(it => course.is_near_home(it.place))
    })?.time
}

// Returns the cleaned records that have a reading.
pub fn logbooks_of(entries: [Entry]) -> List<Logbook> {
  entries
    .map(entry => Logbook { name: entry.name, readings: entry.cleaned.readings })
    .filter(logbook => not logbook.readings.is_empty())
}
