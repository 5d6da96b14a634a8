// Works out from the records where and when the birds were released, and where home is.
import ../rules/bird { mark_meters }
import ../rules/fixes { Fix, hop_meters, hop_span, is_missed }
import ../rules/point { Point }
import ../rules/track { Track }
import ./baskets { basket_meters, without_waiting }
import ./cleaning { stray_meters }
import ./freezes { Habits }
import ./hops { speed, stays_put, top_speed }
import ./place { Place }
import ./records { Logbook, Reading, lead_in }

// A bird is home at the last timing mark that's at least this far from the loft.
const home_meters = 200.0

pub const shortest_course = 1000.0

// A race ends this long after the release.
pub const most_days = 4
pub const longest_race = most_days * 86_400

// A bird that's home may still fly round the loft, out to this far.
const roaming_meters = 2000.0

// A tracker's first positions may be far off for this long, until it has found enough satellites.
const warm_up_seconds = 300

// A bird may have been driven anywhere in a silence this long.
const switched_off_seconds = 3600

// In meters a second. A bird that mostly circles seems to cruise slower than any really takes off.
const slowest_takeoff = 10.0

pub data Course { release: Reading, loft: Place, is_release_given: Bool = false }

// Every logbook has to be cleaned and to have a reading.
pub fn Course.find(records: [Logbook], given_loft: Place?) -> Course {
  logbooks = records.map(logbook => without_warm_up(logbook, records))

  // A first position may be a stray, so it only tells roughly where to look for the baskets.
  roughly = furthest_start(logbooks, departures(logbooks), given_loft else likeliest_loft(logbooks))
  settled = without_waiting(logbooks, roughly)

  loft = given_loft else likeliest_loft(settled)
  departed = departures(settled)
  place = furthest_start(settled, departed, loft)
  Course {
    release: Reading { time: release_time(logbooks, settled, departed, place), place },
    loft,
  }
}

// A record that's over by the release says nothing of where home is.
pub fn Course.from_release(release: Reading, records: [Logbook], given_loft: Place?) -> Course {
  flown = records.filter(logbook => logbook.goes_past(release.time))
  loft = given_loft else if flown.is_empty() { release.place } else { likeliest_loft(flown) }
  Course { release, loft, is_release_given: true }
}

pub fn Course.meters(self) -> F64 { @loft.meters_to(@release.place) }

// A position at exactly this time is still in the race.
pub fn Course.end(self) -> Int { @release.time + longest_race }

pub fn Course.finish(self) -> Size {
  ((@meters() - home_meters) / F64(mark_meters)).floor().to_int_clamped(0, 1_000_000)
}

pub fn Course.is_near_home(self, place: Place) -> Bool {
  @loft.meters_to(place) <= 2.0 * home_meters
}

// This goes by the map, as the timing marks do. Most places are too far off to need projecting.
pub fn Course.is_home(self, place: Place) -> Bool {
  @is_near_home(place) and @meters() - @project(place).length() >= F64(@finish() * mark_meters)
}

// Returns the time of a bird's first position at home, if it has one after the release. Given its
// cleaned readings in the race, this decides whether it's home: its fixes end there, and so it
// reaches the finish.
pub fn Course.first_at_home(self, readings: [Reading]) -> Int? {
  readings.first_where(reading => reading.time > @release.time and @is_home(reading.place))?.time
}

// A record that starts at the club, and goes on in the truck, would make the club the release.
pub fn Course.has_ride(self, logbook: Logbook) -> Bool {
  too_far = 2.0 * @meters() + 10_000.0
  logbook.readings.any(reading => reading.place.meters_to(@loft) > too_far)
}

// Whether a record is of an earlier race: it began too soon for that to be this one, and around
// this release it's seen neither there nor on its way home.
pub fn Course.came_after(self, logbook: Logbook) -> Bool {
  readings = logbook.readings[..]
  if readings[0].time + longest_race >= @release.time { return false }
  for i in 1..readings.size {
    (from, to) = (readings[i - 1], readings[i])
    if (to.time - @release.time).abs() > switched_off_seconds { continue }
    is_flying = to.place.meters_to(@loft) > roaming_meters and not stays_put(from, to)
    if is_flying or to.place.meters_to(@release.place) <= stray_meters { return false }
  }

  true
}

// Whether as many records end at some other place, that could be a loft, as end at this one.
pub fn Course.has_rival_loft(self, records: [Logbook]) -> Bool {
  logbooks = records.filter(logbook => not @is_release_given or logbook.goes_past(@release.time))
  logbooks.map(logbook => end_of(logbook)).any(end => {
    end.meters_to(@loft) > 2.0 * home_meters
      and end.meters_to(@release.place) >= shortest_course
      and count_ending(logbooks, end) >= count_ending(logbooks, @loft)
  })
}

// Before a release that had to be found, a bird is in its basket, and once it's home it stays
// there. `seconds` is how long its race lasted.
pub fn Course.has_other_journey(self, readings: [Reading], seconds: Int) -> Bool {
  readings.any(reading => {
    is_away = reading.place.meters_to(@loft) > roaming_meters
    if reading.time > @release.time { return is_away and reading.time > @release.time + seconds }
    not @is_release_given and is_away and reading.place.meters_to(@release.place) > roaming_meters
  })
}

// This projection keeps every distance from the loft exact.
pub fn Course.project(self, place: Place) -> Point {
  turn = @loft.bearing_to(place) - @loft.bearing_to(@release.place)
  Point.polar(@loft.meters_to(place), 180.0 - turn)
}

// Returns a bird's fixes from the release until it got home or the race ended, or none if it can't
// have been there at the release. Every bird is given a fix there, so a late start shows as a
// dropout.
pub fn Course.fixes(self, readings: [Reading]) -> List<Fix>? {
  claim if result is some(found) {
    every fix in found { fix.time <= longest_race }
  }

  until = min(@first_at_home(readings) else @end(), @end())
  racing = readings.filter(reading => @release.time < reading.time <= until)
  first = try racing.first()

  // The release's place may be one tracker's stray, and this position another's.
  reach = 2.0 * stray_meters + top_speed * F64(first.time - @release.time)
  if first.place.meters_to(@release.place) > reach { return none }

  // What came before the lead-in can't be asked, so a tracker that's missing from it was silent.
  opening = if @is_release_given { @release.time - lead_in } else { @release.time }
  last_heard = readings.last_where(reading => reading.time <= @release.time)?.time
  unheard = @release.time - (last_heard else opening)
  var fixes: List<Fix> = [Fix { time: 0, at: @project(@release.place), unheard }]
  for reading in racing {
    fixes.push(Fix { time: reading.time - @release.time, at: @project(reading.place) })
  }

  fixes
}

// Whether a bird stayed at the baskets for five minutes of its race. Most do if a stray started it.
// That may have moved the place too, and may come with more scatter than a rest allows.
pub fn sat_on(track: Track) -> Bool {
  fixes = track.fixes[..]
  var seconds = 0
  for hop in 0..fixes.size - 1 {
    is_near = fixes[..2].any(start => start.at.distance_to(fixes[hop].at) <= stray_meters)
    is_slow = hop_meters(fixes, hop) <= basket_meters and not is_missed(fixes, hop, track.patience)
    if is_near and is_slow { seconds += hop_span(fixes, hop).seconds() }
  }

  seconds >= 300
}

// That's where the most records end. In a tie, it's the end of the longest journey.
fn likeliest_loft(logbooks: [Logbook]) -> Place {
  journeys = logbooks.map(logbook => (logbook.readings[0].place, end_of(logbook)))
  best = journeys.max_by(((start, end)) => (count_ending(logbooks, end), start.meters_to(end)))
  (best else panic("a race has a bird")).1
}

fn end_of(logbook: Logbook) -> Place { logbook.readings[logbook.readings.size - 1].place }

fn count_ending(logbooks: [Logbook], place: Place) -> Int {
  logbooks.count(logbook => end_of(logbook).meters_to(place) <= home_meters)
}

// Leaves out a record's first positions, if it then stops where as many birds set off from.
fn without_warm_up(logbook: Logbook, team: [Logbook]) -> Logbook {
  readings = logbook.readings[..]
  for i in 1..readings.size - 1 {
    (first, here) = (readings[0], readings[i])
    if here.time - first.time > warm_up_seconds { break }
    if here.place.meters_to(first.place) > stray_meters
        and stays_put(here, readings[i + 1])
        and count_setting_off(team, here.place) >= count_setting_off(team, first.place) {
      return Logbook { name: logbook.name, readings: readings[i..] }
    }
  }

  logbook
}

fn count_setting_off(team: [Logbook], place: Place) -> Int {
  team.count(logbook => {
    logbook.readings[0].place.meters_to(place) <= basket_meters
      and logbook.readings.any(reading => reading.place.meters_to(place) > stray_meters)
  })
}

// A tracker may wake up anywhere once the birds are off, and a record may begin before the ride
// out. So the release is the furthest of the starts that weren't late.
fn furthest_start(logbooks: [Logbook], departed: [Int?], loft: Place) -> Place {
  var starts = logbooks.map(logbook => logbook.readings[0])
  for bird, logbook in logbooks {
    left = departed[bird] else continue
    starts.retain(start => start.time < left or not was_racing(logbook.readings, left, start, loft))
  }

  starts.max_by(start => start.place.meters_to(loft))?.place
    else panic("the first record to begin isn't late")
}

// Whether a bird that had `left` was in the race when another's record began at `start`. It wasn't
// if it had only strayed, or been driven there, or if it was on some other flight.
fn was_racing(readings: [Reading], left: Int, start: Reading, loft: Place) -> Bool {
  if start.time > left + longest_race { return false }
  if 2.0 * readings[0].place.meters_to(loft) < start.place.meters_to(loft) { return false }
  for i in 1..readings.size {
    (from, to) = (readings[i - 1], readings[i])
    is_home = from.time < start.time and from.place.meters_to(loft) <= home_meters
    is_there = from.time >= left and from.place.meters_to(start.place) <= stray_meters
    was_off = from.time < left <= to.time and to.time - from.time > switched_off_seconds
    if is_home or was_off or (is_there and stays_put(from, to)) { return false }
  }

  readings[readings.size - 1].time >= start.time
}

// Trackers run in the basket too, so the release is the last reading before any bird has left.
// `settled` has the same records, from their last sitting in the baskets.
fn release_time(logbooks: [Logbook], settled: [Logbook], departed: [Int?], place: Place) -> Int {
  present = List
    .filled_by(settled.size, bird => bird)
    .filter(bird => settled[bird].readings[0].place.meters_to(place) <= stray_meters)
  first_away = present.filter_map(bird => departed[bird]).min() else Int.max_value()
  waiting =
    present.filter_map(bird => logbooks[bird].readings.last_where(it => it.time < first_away)?.time)
  waiting.max() else panic("a bird is in its basket before it leaves")
}

fn departures(logbooks: [Logbook]) -> List<Int?> { logbooks.map(it => departure(it.readings)) }

// Returns the time by which a bird had left. A slow tracker may first show it a kilometer out,
// while others have reported from the baskets since, so this allows for the time that it took to
// get there.
fn departure(readings: [Reading]) -> Int? {
  basket = readings[0].place
  away = try readings.find_where(reading => reading.place.meters_to(basket) > basket_meters)
  (before, after) = (readings[away - 1], readings[away])

  // Too low a speed would start everyone's race early, and after a long silence, by minutes.
  habits = Habits(readings)
  onward = readings.get(away + 1).map(next => speed(after, next)) else 0.0
  outward = if after.time - before.time > habits.patience {
    top_speed
  } else {
    max(max(habits.cruising_speed, onward), slowest_takeoff)
  }

  flown = ((after.place.meters_to(basket) - basket_meters) / outward).to_int_clamped()
  max(before.time + 1, after.time - flown)
}
