// Generates a team that sits out a night, wherever each bird has got to, while the trackers sleep.
// That costs no bird anything, so its silence accounts only for any nap that it takes by itself.
import ../../account { account_for }
import ../../input/records { Logbook, Reading, Records }
import ../../race { Race }
import ../helpers/northward { north }

const course_meters = 24_250

// In meters a minute.
type Speed = Int where 400 <= it <= 1500
type Minute = Int where 1 <= it <= 15
type Minutes = Int where 1 <= it <= 600

// The bird sits unheard for some minutes, after so many of flying.
type Sleep = (Minute, Minutes)

data Pigeon { speed: Speed, nap: Sleep? }
type Team = List<Pigeon> where 1 <= it.size <= 3

fn Pigeon.logbook(self, name: Str, night: Sleep) -> Logbook {
  var readings = List<Reading>(), time = 0
  for minute in 0..=course_meters.ceil_div(@speed) {
    place = north(min(@speed * minute, course_meters))
    readings.push(Reading { time, place })
    slept = [some(night), @nap].sum(it => if it is some((at, long)) and at == minute {
      Int(long)
    } else {
      0
    })

    if slept > 0 {
      time += 60 * (slept + 1)
      readings.push(Reading { time, place })
    }

    time += 60
  }

  Logbook { name, readings }
}

test "a silence accounts for the time that only this bird sat out" (others: Team, night: Sleep) {
  set_time_limit(120s)
  team = [Pigeon { speed: 1500, nap: none }] + others
  race = Race(Records { logbooks: List.filled_by(team.size, i => team[i].logbook("{i}", night)) })
  for bird, flown in race.birds() {
    pigeon = team[flown.name.to_int() else panic("a bird is named by its number")]
    account = account_for(race.standings, bird, race.whole()) else panic("every bird gets home")
    napped = account.silent - 60 * (night.1 + 1)

    // Its slower flying on the 100 m around each of the three silences goes with them.
    slower = 6000.ceil_div(pigeon.speed) - 4
    expect napped - 3 <= account.lost_in_silence <= napped + 3 * (slower + 1)
    if bird == 0 { expect account.lost_in_silence == 0 }
  }
}
