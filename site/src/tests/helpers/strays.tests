// Parts of the generated waits in the baskets.
import ../../input/hops { stays_put }
import ../../input/place { Place }
import ../../input/records { Logbook, Reading }
import ./northward { north }
import ./trackers { Bearing }

pub const release = Reading { time: 40 * 60, place: north(0) }

type Meters = Int where 0 <= it < 300
pub type Minutes = Int where 0 <= it <= 15

pub data Stray {
  meters: Meters,
  bearing: Bearing,
  minutes: Minutes,
  drifts_out: Bool,
  drifts_back: Bool,
}

// Returns none if the stray, which begins at `from`, isn't under way. It's over by `latest`.
pub fn Stray.place(self, from: Int, time: Int, latest: Int) -> Place? {
  to = min(from + 60 * @minutes, latest)
  if not (from <= time <= to) { return none }
  progress = F64(time - from + 1) / F64(to - from + 2)
  is_drifting = if progress < 0.5 { @drifts_out } else { @drifts_back }
  share = if is_drifting { 2.0 * min(progress, 1.0 - progress) } else { 1.0 }
  release.place.moved(share * F64(@meters), F64(@bearing))
}

pub fn Stray.within(self, meters: Int) -> Stray { Stray { ..self, meters: min(@meters, meters) } }

// Trackers that all open at the same wrong spot, and don't sit there, are believed. Returns whether
// these may have, and the race was `found` to start at one of their first positions.
pub fn was_misled(logbooks: [Logbook], found: Reading) -> Bool {
  starts = logbooks.map(logbook => logbook.readings[0].place)
  starts.size >= 2
    and starts.all(start => starts.all(other => start.meters_to(other) <= 200.0))
    and starts.any(start => start.meters_to(release.place) > 99.0)
    and not logbooks.any(logbook => opens_sitting(logbook.readings))
    and starts.has(found.place)
}

fn opens_sitting(readings: [Reading]) -> Bool {
  for i in 1..readings.size {
    if not stays_put(readings[i - 1], readings[i]) { return false }
    if readings[i].time - readings[0].time >= 60 { return true }
  }

  false
}
