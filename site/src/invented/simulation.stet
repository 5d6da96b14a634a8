// Flies pigeons to a script, and gives the records that their trackers would have. The page
// analyzes those like any others, and knows nothing of the script.
import random
import ../input/place { Place }
import ../input/records { Logbook, Reading, Records }
import ../rules/point { Point }

const step_seconds = 5
const fix_seconds = 20
const scatter_meters = 4.0

// Birds that are still out after this long have flat batteries.
const battery_seconds = 10 * 3600

// `veer` is in degrees to the left. A bird that's told to `follow` one that's behind it carries on
// as it was until that bird comes by.
pub type Act = head_home | veer(F64) | circle | land | follow(name: Text)

// `plan` says what the bird does from each minute on, and `silent` has the minutes between which
// its tracker is off. A bird can only follow one that's listed before it.
pub data Pigeon { name: Text, speed: F64, plan: List<(Int, Act)>, silent: (Int, Int) = (0, 0) }

pub data Script { release: Reading, loft: Place, pigeons: List<Pigeon> }

// A bird leaves its basket sideways, so that its first laps gain no ground.
type Flyer { at: Point, velocity: Point = Point { x: 0.0, y: 1.0 }, act: Act = :land }

pub fn Script.fly(self) -> Records {
  var rng = random.new(1)
  start = Point { x: -@loft.meters_to(@release.place), y: 0.0 }
  var flyers = @pigeons.map(_ => Flyer { at: start })
  var logbooks = @pigeons.map(pigeon => Logbook { name: pigeon.name, readings: [] })
  for time in 0..battery_seconds by step_seconds {
    for i, pigeon in @pigeons {
      if time % fix_seconds == 0 and not (pigeon.silent.0 <= time / 60 < pigeon.silent.1) {
        scatter = Point { x: rng.normal(), y: rng.normal() }.times(scatter_meters)
        place = @place_of(flyers[i].at.plus(scatter))
        logbooks[i].readings.push(Reading { time: @release.time + time, place })
      }
    }

    if time % fix_seconds == 0 and flyers.all(flyer => flyer.at.length() == 0.0) { break }
    @step(edit flyers, time / 60)
  }

  Records { logbooks }
}

fn Script.step(self, edit flyers: [Flyer], minute: Int) {
  for i, pigeon in @pigeons {
    (_, act) = pigeon.plan.last_where(order => order.0 <= minute) else panic("a plan starts at 0")
    is_waiting =
      act is :follow(name) and flyers[@index_of(name)].at.length() > flyers[i].at.length() + 150.0
    if not is_waiting { flyers[i].act = act }
    flyers[i].velocity = @velocity(flyers, i)
  }

  for edit flyer in flyers {
    is_home = flyer.at.length() < 120.0
    flyer.at = if is_home {
      Point { x: 0.0, y: 0.0 }
    } else {
      flyer.at.plus(flyer.velocity.times(F64(step_seconds)))
    }
  }
}

fn Script.velocity(self, flyers: [Flyer], bird: Int) -> Point {
  (flyer, speed) = (flyers[bird], @pigeons[bird].speed)

  // Every bird bends a little with the same valleys and roads.
  homeward = flyer.at.angle() + 180.0 + 7.0 * (flyer.at.x / 7000.0).sin()
  match flyer.act {
    :head_home => Point.polar(speed, homeward)
    :veer(degrees) => Point.polar(speed, homeward + degrees)
    :circle => Point.polar(0.75 * speed, flyer.velocity.angle() + 20.0)
    :land => Point { x: 0.0, y: 0.0 }
    :follow(name) => {
      guide = flyers[@index_of(name)]
      to_slot = guide.at.plus(Point.polar(20.0, F64(bird) * 137.5)).minus(flyer.at)
      guide.velocity.plus(Point.polar(min(to_slot.length() / 20.0, 4.0), to_slot.angle()))
    }
  }
}

fn Script.index_of(self, name: Str) -> Int {
  @pigeons.find_where(pigeon => pigeon.name == name) else panic("a guide is in the race")
}

fn Script.place_of(self, at: Point) -> Place {
  @loft.moved(at.length(), @loft.bearing_to(@release.place) + 180.0 - at.angle())
}
