// Takes generated records all the way from text to drawings.
import ../../account { account_for }
import ../../drawing/braid { strands }
import ../../drawing/frame { Frame }
import ../../drawing/ground { Ground }
import ../../drawing/markers { all_events, place_markers }
import ../../events { diary }
import ../../input/records { Logbook, Reading, Records, write_records }
import ../../race { Race }
import ../../scene { parties_at }
import ../helpers/northward { north }

type Wait = Int where 1 <= it <= 500
type Speed = Int where -10 <= it <= 60
data Hop { seconds: Wait, speed: Speed, is_repeated: Bool }

// The birds set off together, so that most of the races have a flock.
fn logbook(name: Str, hops: [Hop]) -> Logbook {
  var readings = List.filled_by(5, i => Reading { time: 60 * i, place: north(600 * i) })
  var time = 240, meters = 2400
  for hop in hops.first_items(6) {
    for _ in 0..(if hop.is_repeated { 4 } else { 1 }) {
      time += hop.seconds
      meters += hop.seconds * hop.speed
      readings.push(Reading { time, place: north(meters) })
    }
  }

  Logbook { name, readings }
}

fn check_bird(race: Race, bird: Size) {
  for event in diary(race, bird) {
    if event.kind == :rest {
      expect race.birds()[bird].track.silent_seconds(event.span) == 0
    }

    account = account_for(race.standings, bird, event.surroundings(race)) else continue
    expect account.loss.total() == account.gap_after - account.gap_before
  }
}

fn check_parties(race: Race, time: Int) {
  parties = parties_at(race, time)
  expect parties.flat_map(party => party.birds).sorted()
    == List.filled_by(race.birds().size, it => Size(it))
  expect parties.all(party => party.status != :flock or party.birds.size >= 2)
}

test "any race that's accepted can be told and drawn" (
  a: List<Hop>,
  b: List<Hop>,
  magnifies: Bool,
) {
  set_time_limit(120s)
  text =
    write_records(Records { logbooks: [logbook("A", a), logbook("B", b), logbook("C", a + b)] })
  race = Race.from_text(text, "") catch refusal {
    expect refusal is :too_near(false) | :has_ride(false)
    return
  }

  for bird in 0..race.birds().size { check_bird(race, bird) }
  for time in 0..race.duration by 7 { check_parties(race, time) }

  frame = Frame(race, race.whole(), 300.0, magnifies)
  expect strands(race, frame).all(strand => not strand.seen.lower_ascii().contains("nan"))
  markers = place_markers(race, frame, all_events(race))
  expect markers.all(marker => 0.0 <= marker.at.y <= frame.height)

  // Only a crowd leaves a marker no room of its own.
  for i, marker in markers {
    is_crowd = markers[..i].count(other => other.at.distance_to(marker.at) < 51.0) >= 3
    expect is_crowd or markers[..i].all(other => other.at.distance_to(marker.at) > 16.9)
  }

  expect frame.gap_ticks().has(0) and Ground(race, frame).sideways_ticks().has(0)
}

test "a bird whose mates have just stopped isn't a flock of one" {
  a: List<Hop> = [Hop { seconds: 1, speed: 0, is_repeated: false }]
  b: List<Hop> = [
    Hop { seconds: 88, speed: 1, is_repeated: false },
    Hop { seconds: 91, speed: 1, is_repeated: true },
  ]
  race = Race(Records { logbooks: [logbook("A", a), logbook("B", b), logbook("C", a + b)] })
  for time in 0..race.duration { check_parties(race, time) }
}
