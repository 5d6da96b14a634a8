// A tracker may report before the release, once its bird is home, and after the race has ended.
// It takes the course to tell those readings from its race, but the course is found from cleaned
// readings. So a record goes through three stages, and is cleaned as more becomes known:
//
// 1. A `WholeRecord` is cleaned with nothing known. It shows the loft, and roughly the release.
// 2. A `TimelyRecord` ends when the race does. It shows the release, and when its bird got home.
// 3. An `Entry` is cleaned for its bird's own race, and is what the chart draws.
//
// A position is judged by those around it, so each cleaning starts again from what was sent. It's
// skipped if nothing was learned that could change it.
import ./cleaning { Cleaned, clean }
import ./course { Course }
import ./records { Logbook, Reading }

pub type WholeRecord { name: Str, sent: [Reading], cleaned: Cleaned }

pub fn WholeRecord.new(logbook: Logbook) -> WholeRecord {
  WholeRecord { name: logbook.name, sent: logbook.readings, cleaned: clean(logbook.readings) }
}

pub fn WholeRecord.logbook(self) -> Logbook? { logbook_of(@name, @cleaned.readings) }

pub fn WholeRecord.runs_past(self, end: Int) -> Bool { @sent.any(reading => reading.time > end) }

// `end` is when the race ends. A reading at that very time is kept.
pub fn WholeRecord.cut_at(self, end: Int) -> TimelyRecord {
  sent = @sent.filter(reading => reading.time <= end)
  cleaned = if sent.size < @sent.size { clean(sent) } else { @cleaned }
  TimelyRecord { whole: self, sent, cleaned }
}

pub type TimelyRecord { whole: read WholeRecord, sent: List<Reading>, cleaned: Cleaned }

pub fn TimelyRecord.logbook(self) -> Logbook? { logbook_of(@whole.name, @cleaned.readings) }

// Leaves out what came once the bird was home, which only shows what was wild before. This is for
// finding the release again, so the cleaning takes that as unknown.
pub fn TimelyRecord.logbook_until_home(self, course: Course) -> Logbook? {
  home = @first_heard_home(@cleaned, course) else return @logbook()
  logbook_of(@whole.name, @cleaned_for(none, home).readings.filter(it => it.time <= home))
}

pub fn TimelyRecord.entry_on(self, course: Course) -> Entry {
  release = course.release.time
  var home = @first_heard_home(@cleaned, course), cleaned = @cleaned_for(release, home)

  // That may bear out an earlier position at home, which had looked wild.
  while @first_heard_home(cleaned, course) is some(heard) {
    if home is some(known) and known <= heard { break }
    home = heard
    cleaned = @cleaned_for(release, home)
  }

  is_cut = @sent.size < @whole.sent.size
  Entry { name: @whole.name, cleaned, uncut: @whole.cleaned.readings, is_cut }
}

// `uncut` has the readings of the first stage, which go past the end of the race if it `is_cut`.
pub type Entry {
  pub readonly name: Str,
  pub readonly cleaned: Cleaned,
  pub readonly uncut: [Reading],
  pub readonly is_cut: Bool,
}

pub fn Entry.logbook(self) -> Logbook? { logbook_of(@name, @cleaned.readings) }

fn TimelyRecord.cleaned_for(self, release: Int?, home: Int?) -> Cleaned {
  has_earlier = release is some(from) and @sent.any(reading => reading.time < from)
  has_later = home is some(to) and @sent.any(reading => reading.time > to)
  if has_earlier or has_later { clean(@sent, release: release, home: home) } else { @cleaned }
}

// Returns the time of the first position that was sent from home. The chart goes by
// `Course.first_at_home`, but that needs the cleaning which this is for. Until then the position
// may be thinned out, or taken for frozen, so it's enough that one beside it is believed to be
// near.
fn TimelyRecord.first_heard_home(self, so_far: Cleaned, course: Course) -> Int? {
  believed = so_far.readings[..]
  at_home = @sent.filter(it => it.time > course.release.time and course.is_home(it.place))
  at_home
    .sorted_by(it => it.time)
    .first_where(reading => {
      next = believed.partition_point(it => it.time < reading.time)
      beside = believed[max(0, next - 1)..min(next + 1, believed.size)]
      beside.any(it => course.is_near_home(it.place))
    })?.time
}

// A record with no readings has no say in the course.
fn logbook_of(name: Str, readings: [Reading]) -> Logbook? {
  if readings.is_empty() { none } else { Logbook { name, readings } }
}
