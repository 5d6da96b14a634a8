// Generates a stop that's interrupted by strays, real flights and silences, and takes it through
// the cleaning too.
import ../../input/place { Place }
import ../../input/records { Logbook, Reading, Records }
import ../../race { Race }
import ../../rules/span { Span }
import ../helpers/northward { north }
import ../helpers/trackers { Bearing, UsualPace }

// With the scatter, a stray is always within 300 m, and a flight never is.
type Near = Int where 0 <= it <= 290
type Far = Int where 310 <= it <= 500
type Seconds = Int where 0 <= it <= 240

type Break = stray(Near, Bearing, Seconds) | flight(Far, Bearing) | silence
type Breaks = List<Break> where it.size <= 6

const roof_meters = 7200

type StopLog { pace: UsualPace, readings: List<Reading> = [], time: Int = 0 }

// Its positions are never the same twice running, or it might be taken to have frozen.
fn StopLog.report(edit self, place: Place, count: Int) {
  for _ in 0..count {
    @readings.push(Reading { time: @time, place: place.moved(3.0, F64(@readings.size % 2 * 180)) })
    @time += @pace.seconds
  }
}

fn StopLog.fly(edit self, from: Int) {
  step = 20 * @pace.seconds
  for meters in from..from + roof_meters by step { @report(north(meters), 1) }
}

// Returns whether the last part of the stop was taken for a freeze.
fn check(pace: UsualPace, breaks: [Break]) -> Bool {
  roof = north(roof_meters)
  var log = StopLog { pace }, expected = List<Span>()
  log.fly(0)
  var landed = log.time
  for interruption in breaks {
    log.report(roof, 360 / pace.seconds)
    left = log.time - pace.seconds
    match interruption {
      :stray(meters, bearing, seconds) => {
        log.report(roof.moved(F64(meters), F64(bearing)), max(1, seconds / pace.seconds - 1))
        continue
      }
      :flight(meters, bearing) => log.report(roof.moved(F64(meters), F64(bearing)), 1)
      :silence => log.time += max(60, pace.seconds)
    }

    expected.push(Span { from: landed, to: left })
    landed = log.time
  }

  log.report(roof, 360 / pace.seconds)
  expected.push(Span { from: landed, to: log.time })
  log.fly(roof_meters)
  log.report(north(2 * roof_meters), 1)

  race = Race(Records { logbooks: [Logbook { name: "Dozy", readings: log.readings }] })
  expect race.course.release.time == 0 and race.circling[0].is_empty()

  // If short flights are half of its hops in the air, they set its cruising speed. Flying on may
  // then pass for the leap after a freeze.
  is_doubted = not race.notes.is_empty()
  if is_doubted {
    expect pace == :minute and breaks.count(it => it is :flight(_, _)) == 6
    expected.truncate(6)
  }

  expect race.birds()[0].track.rests == expected
  is_doubted
}

test "a stop is split by each real flight and silence, and by no stray" (
  pace: UsualPace,
  breaks: Breaks,
) {
  set_time_limit(120s)
  _ = check(pace, breaks)
}

test "six short flights in a short race make the last rest look like a freeze" {
  expect check(:minute, List.filled(6, Break.flight(310, 0)))
}
