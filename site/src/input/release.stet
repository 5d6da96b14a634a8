// Finds where the birds were at a release time that was given.
import ./place { Place }
import ./records { Logbook, Reading, lead_in }

// A tracker that wasn't heard in the lead-in has this many seconds to show where it was.
const grace_seconds = 60

// A bird that went further than this in the lead-in was on the move.
const moving_meters = 1000.0

// Where a bird was at the release, and whether it had only just got there.
pub data Whereabouts { place: Place, had_moved: Bool }

// Leaves out the birds that have no position around then. The logbooks have to be cleaned.
pub fn whereabouts_at(release: Int, logbooks: [Logbook]) -> List<Whereabouts> {
  logbooks.filter_map(logbook => {
    around = logbook.readings.filter(it => release - lead_in <= it.time <= release + grace_seconds)
    first = try around.first()
    last = around.last_where(it => it.time <= release) else first
    Whereabouts { place: last.place, had_moved: first.place.meters_to(last.place) > moving_meters }
  })
}

pub fn median_place(places: [Place]) -> Place {
  require not places.is_empty()

  Place {
    latitude: midway_median(places.map(place => place.latitude)),
    longitude: midway_median(places.map(place => place.longitude)),
  }
}

// Of an even number, that's halfway between the middle two.
fn midway_median(degrees: [F64]) -> F64 {
  sorted = degrees.sorted()
  (sorted[(sorted.size - 1) / 2] + sorted[sorted.size / 2]) / 2.0
}
