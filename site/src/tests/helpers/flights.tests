// Builds tracks for the other tests, with a fix every 10 seconds.
import ../../rules/bird { Bird }
import ../../rules/fixes { Fix }
import ../../rules/point { Point }
import ../../rules/track { Track }

const course_meters = 100_000.0

// Speeds are in meters a second, along the course and to the left of it.
pub type Leg =
  | fly(seconds: Int, ahead: Int, left: Int)
  | sit(seconds: Int)
  | silence(seconds: Int, ahead: Int)

pub fn flight(legs: [Leg], left: Int = 0) -> Track {
  var fixes: List<Fix> = [Fix { time: 0, at: Point { x: -course_meters, y: F64(left) } }]
  for leg in legs {
    match leg {
      :fly(seconds, ahead, aside) => for _ in 0..seconds / 10 { hop(edit fixes, 10, ahead, aside) }
      :sit(seconds) => for _ in 0..seconds / 10 { hop(edit fixes, 10, 0, 0) }
      :silence(seconds, ahead) => hop(edit fixes, seconds, ahead, 0)
    }
  }

  Track(fixes)
}

pub fn birds_on(tracks: [Track]) -> List<Bird> {
  tracks.map(track => Bird("", track, course_meters, 1000))
}

fn hop(edit fixes: List<Fix>, seconds: Int, ahead: Int, left: Int) {
  last = fixes[fixes.size - 1]
  move = Point { x: F64(ahead * seconds), y: F64(left * seconds) }
  fixes.push(Fix { time: last.time + seconds, at: last.at.plus(move) })
}
