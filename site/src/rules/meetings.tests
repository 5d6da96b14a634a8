import ../tests/helpers/flights { Leg, birds_on, flight }
import ./track { Track }

fn meetings_among(tracks: [Track]) -> List<Meeting> {
  birds = birds_on(tracks)
  find_meetings(birds, Flocking(birds, 2400))
}

fn beside_a_pair(legs: [Leg], left: Int = 0) -> List<Meeting> {
  meetings_among([flight(legs, left: left), flight([:fly(900, 20, 0)]), flight([:fly(900, 20, 0)])])
}

test "a bird that strays and comes back makes a split and a reunion" {
  expect beside_a_pair([:fly(300, 20, 0), :fly(100, 20, 10), :fly(100, 20, -10), :fly(400, 20, 0)])
    == [
      Meeting { time: 345, change: :split, parties: [[1, 2], [0]] },
      Meeting { time: 495, change: :reunion, parties: [[1, 2], [0]] },
    ]
}

test "birds that never flew together aren't reunited" {
  expect beside_a_pair([:fly(100, 20, -10), :fly(800, 20, 0)], left: 1000)
    == [Meeting { time: 90, change: :join, parties: [[1, 2], [0]] }]
}

test "a bird that lands splits off, but a flock that lands together doesn't split" {
  expect beside_a_pair([:fly(300, 20, 0), :sit(300)]).map(meeting => meeting.change) == [:split]
  resting = flight([:fly(300, 20, 0), :sit(300), :fly(300, 20, 0)])
  expect meetings_among([resting, resting]).is_empty()
}

test "a dropout, or the end of a record, is neither a split nor a reunion" {
  expect beside_a_pair([:fly(300, 20, 0), :silence(200, 20), :fly(200, 20, 0)]).is_empty()
}

// Two birds fly side by side for 300 seconds, and then each flies its legs. Their limit is 60.
fn after_flocking(one: [Leg], other: [Leg]) -> List<Text> {
  tracks = [flight([Leg.fly(300, 20, 0)] + one), flight([Leg.fly(300, 20, 0)] + other)]
  meetings_among(tracks).map(meeting => "{meeting.time} {meeting.change.name}")
}

const onward = Leg.fly(400, 20, 0)

// A lap that ends where it began, 50 m off at most.
fn lap(seconds: Int) -> List<Leg> {
  List.filled_by(seconds / 10, i => Leg.fly(10, 0, if i % 2 == 0 { 5 } else { -5 }))
}

test "birds land together if their rests begin within the longer dropout limit" {
  expect after_flocking([:sit(300), onward], lap(60) + [Leg.sit(240), onward]).is_empty()
  expect after_flocking([:sit(300), onward], lap(70) + [Leg.sit(230), onward])
    == ["300 split", "615 reunion"]
}

test "and within 300 m" {
  hop = each(29, 31)
  found =
    after_flocking([:sit(300), :fly(10, hop, 0), onward], [:fly(10, hop, 0), :sit(300), onward])

  expect found == if hop == 29 { [] } else { ["300 split", "615 reunion"] }
}

test "they leave together if their rests end as close as that" {
  expect after_flocking([:sit(360), onward], [Leg.sit(300)] + lap(60) + [onward]).is_empty()
  expect after_flocking([:sit(370), onward], [Leg.sit(300)] + lap(70) + [onward])
    == ["600 split", "675 reunion"]
}

test "birds that take off at once, and don't fly on in one flock, part then" {
  expect after_flocking([:sit(300), onward], [:sit(300), :fly(each(40, 400), 10, 20)])
    == ["600 split"]
}

test "unless they move on together, on a flight that's too short for a flock" {
  twice: List<Leg> = [:sit(300), :fly(120, 20, 0), :sit(300), onward]
  expect after_flocking(twice, twice).is_empty()
}

const short_way = Leg.fly(120, 20, 0)

test "to move on together, they have to take off and land within the longer dropout limit" {
  late = each(60, 70)
  on_time: List<Leg> = [:sit(300), short_way, :sit(300), onward]
  leaves_late: List<Leg> = [:sit(300 + late), :fly(60, 40, 0), :sit(360 - late), onward]
  lands_late = on_time[..2] + lap(late) + [Leg.sit(300 - late), onward]
  expect after_flocking(on_time, each(leaves_late, lands_late))
    == if late == 60 { [] } else { ["600 split", "1035 reunion"] }
}

test "they may be far apart in the takeoff or the approach, but not for one fix in between" {
  // It's 310 m off at one fix, so many seconds into a flight of 170.
  at = each(50, 60, 70, 110, 120)
  veer: List<Leg> = [:fly(at - 10, 20, 0), :fly(10, 20, 31), :fly(10, 20, -31)]
  found = after_flocking(
    [:sit(300), :fly(170, 20, 0), :sit(300), onward],
    [Leg.sit(300)] + veer + [Leg.fly(160 - at, 20, 0), :sit(300), onward],
  )

  expect found == if 60 <= at <= 110 { ["600 split", "1080 reunion"] } else { [] }
}

test "birds that didn't land together don't move on together" {
  rest_of_way: List<Leg> = [short_way, :sit(300), onward]
  expect after_flocking([Leg.sit(300)] + rest_of_way, lap(70) + [Leg.sit(230)] + rest_of_way)
    == ["300 split", "1035 reunion"]
}

test "a bird that's ahead of two, and leaves their next roof first, can't part them on the way" {
  // Its tracker reports every 2 minutes. It leaves at 840, and the other two land at 900.
  ahead = [20, 20, 20, 0, 0, 20, 0, 20, 0, 0, 0, 0].map(speed => Leg.silence(120, speed))
  behind: List<Leg> = [:fly(360, 20, 0), :sit(420), short_way]
  follows = behind + [Leg.sit(60), short_way, :sit(360)]
  expect meetings_among([flight(ahead), flight(follows), flight(behind + [Leg.sit(540)])])
    == [Meeting { time: 900, change: :split, parties: [[0, 1], [2]] }]
}

test "a dropout in a short hop doesn't part birds, or hide that they left one behind" {
  // One is heard halfway, within 300 m of both roofs.
  arrival: List<Leg> = [:fly(300, 20, 0), :sit(240)]
  hop = arrival + [Leg.sit(60), :fly(20, 20, 0), :sit(300), onward]
  halfway = arrival + [Leg.silence(70, 3), :fly(10, 19, 0), :sit(300), onward]
  expect meetings_among([flight(hop), flight(halfway)]).is_empty()

  late = arrival + [Leg.sit(60), :fly(10, 19, 0), :silence(70, 3), :sit(240), onward]
  expect meetings_among([flight(hop), flight(late), flight(arrival + [Leg.sit(1200)])])
    == [Meeting { time: 600, change: :split, parties: [[0, 1], [2]] }]
}

test "nor does a dropout part birds that lap their roof, for too long to join their rests" {
  laps = [Leg.sit(300)] + lap(300) + [Leg.sit(300), onward]
  unheard = [Leg.sit(300)] + lap(100) + [Leg.silence(100, 0)] + lap(100) + [Leg.sit(300), onward]
  expect after_flocking(laps, unheard).is_empty() and after_flocking(unheard, laps).is_empty()
}

test "birds that stay together until a record ends, or a tracker goes silent, don't part" {
  rest = Leg.sit(300)
  expect after_flocking([rest, onward], [:sit(each(0, 100, 300))]).is_empty()
  expect after_flocking([rest, onward], [rest, :fly(120, 20, 0)]).is_empty()
  expect after_flocking([rest, onward], [:silence(400, 5), :fly(300, 20, 0)]).is_empty()
  expect after_flocking([rest, onward], [:sit(100), :silence(200, 20), onward]).is_empty()
}

test "a dropout on the roof hides a split only if the other bird leaves during it" {
  expect after_flocking([:sit(300), onward], [:sit(100), :silence(100, 0), :sit(300)])
    == ["600 split"]
  expect after_flocking([:sit(300), onward], [:sit(250), :silence(100, 0), :sit(300)]).is_empty()
}

test "a dropout doesn't part birds by leaving too little of a stop, at either end, for a rest" {
  rest: List<Leg> = [:sit(420), onward]
  expect after_flocking(rest, lap(20) + [Leg.sit(50), :silence(70, 0), :sit(280), onward])
    .is_empty()
  expect after_flocking(rest, [Leg.sit(280), :silence(70, 0), :sit(50)] + lap(20) + [onward])
    .is_empty()
}

// In tens of seconds, or tens of meters.
type Few = Int where 0 <= it <= 9
type Many = Int where 0 <= it <= 30

// How a bird gets to its next roof. It sits on for a while, veers out and back at some point of the
// way, overshoots, and laps the roof before it lands.
data Way { sits_on: Few, veers_after: Many, veers: Few, overshoots: Few, laps: Few }

fn Way.legs(self, length: Int, side: Int) -> List<Leg> {
  before = min(@veers_after, length)
  var legs: List<Leg> = [:sit(300 + 10 * @sits_on), :fly(10 * before, 20, 0)]
  legs += [:fly(10, 20, side * 2 * @veers), :fly(10, 20, side * -2 * @veers)]
  legs += [:fly(10 * (length - before), 20, 0), :fly(10, 20 + 4 * @overshoots, 0)]
  legs + List.filled_by(2 * @laps, i => Leg.fly(10, if i % 2 == 0 { 5 } else { -5 }, 0))
}

// The three conditions in README.md, second by second, for two birds that have two rests each.
fn move_on_by_the_book(one: Track, other: Track) -> Bool {
  limit = max(one.patience, other.patience)
  ends = (one.rests[0].to, other.rests[0].to)
  beginnings = (one.rests[1].from, other.rests[1].from)
  for (ours, theirs) in [ends, beginnings] {
    meters = one.position(ours).distance_to(other.position(theirs))
    if (ours - theirs).abs() > limit or meters > 300.0 { return false }
  }

  for time in max(ends.0, ends.1) + limit..=min(beginnings.0, beginnings.1) - limit {
    if one.position(time).distance_to(other.position(time)) > 300.0 { return false }
  }

  true
}

test "birds that are too far apart for a new flock part just if they don't move on together" (
  length: Many,
  one: Way,
  other: Way,
) {
  set_time_limit(120s)

  // They sidestep to roofs 160 m apart, and their records end on the next ones.
  tracks = [(one, 1), (other, -1)].map(((way, side)) => {
    arrival: List<Leg> = [:fly(300, 20, 0), :fly(10, 20, 8 * side)]
    flight(arrival + way.legs(length, side) + [Leg.sit(600)])
  })

  left = 610 + 10 * min(one.sits_on, other.sits_on)
  found = meetings_among(tracks).map(meeting => (meeting.change, meeting.time))
  expect found
    == if move_on_by_the_book(tracks[0], tracks[1]) {
      []
    } else {
      [(:split, 15 * left.ceil_div(15))]
    }
}

// So many tens of seconds, at 5 to 14 m a second.
data Dart { length: Few, speed: Few, is_back: Bool }
type Darts = List<Dart> where 1 <= it.size <= 8

test "a dropout never parts birds on one path, however near their roof it stays" (
  darts: Darts,
  silent_after: Many,
  silent_for: Many,
) {
  set_time_limit(120s)
  way = darts.map(it => {
    Leg.fly(10 + 10 * it.length, (5 + it.speed) * (if it.is_back { -1 } else { 1 }), 0)
  })

  heard = flight([Leg.fly(300, 20, 0), :sit(300)] + way + [Leg.sit(600), onward])
  from = 540 + 10 * silent_after
  unheard = Track(heard.fixes.filter(fix => not (from < fix.time < from + 70 + 10 * silent_for)))
  expect meetings_among([heard, unheard]).is_empty() and meetings_among([unheard, heard]).is_empty()
}
