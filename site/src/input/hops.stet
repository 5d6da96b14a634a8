// What the move from one reading to a later one shows.
import ../rules/fixes { is_still }
import ./records { Reading }

// In meters a second. It's nearly 200 km/h, which no pigeon keeps up even with a gale behind it.
pub const top_speed = 55.0

pub fn can_fly(from: Reading, to: Reading) -> Bool {
  from.place.meters_to(to.place) <= reach(to.time - from.time)
}

pub fn reach(seconds: Int) -> F64 { 200.0 + top_speed * F64(seconds) }

pub fn stays_put(from: Reading, to: Reading) -> Bool {
  is_still(from.place.meters_to(to.place), to.time - from.time)
}

pub fn speed(from: Reading, to: Reading) -> F64 {
  from.place.meters_to(to.place) / F64(to.time - from.time)
}
