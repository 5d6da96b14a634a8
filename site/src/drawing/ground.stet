// The view from above. It shares the chart's distance axis, so a detour lies right under the time
// that it cost.
import ../race { Race }
import ../rules/fixes { is_missed }
import ../rules/point { Point }
import ../rules/track { Track }
import ./frame { Frame }
import ./paths { path_through }
import ./scale { Scale }
import ../rules/bird { mark_meters }

pub const ground_height = 190.0

// `sideways` is in meters to the left of the straight line home, which is up on the screen.
pub data Ground { course_meters: F64, distance: Scale, sideways: Scale }

pub data Route { seen: Text, silent: Text }

pub fn Ground.new(race: Race, frame: Frame) -> Ground {
  var low = -500.0, high = 500.0
  for bird in race.birds() {
    for fix in bird.track.fixes {
      if frame.shown.from <= bird.mark_at(fix.time) <= frame.shown.to {
        (low, high) = (min(low, fix.at.y), max(high, fix.at.y))
      }
    }
  }

  sideways = Scale { low, high, start: ground_height - 14.0, end: 14.0 }
  Ground { course_meters: race.course.meters(), distance: frame.distance, sideways }
}

pub fn Ground.pixel(self, at: Point) -> Point {
  marks = (@course_meters - at.length()) / F64(mark_meters)
  Point { x: @distance.pixel(marks), y: @sideways.pixel(at.y) }
}

pub fn Ground.sideways_ticks(self) -> List<Int> {
  @sideways.ticks([500, 1000, 2000, 5000, 10_000, 20_000, 50_000, 200_000, 1_000_000], 30.0)
}

// Fixes that are less than a pixel apart are left out, except at the ends of a dropout.
pub fn Ground.route(self, track: Track) -> Route {
  var points: List<Point> = [@pixel(track.fixes[0].at)]
  var is_seen = List<Bool>()
  for i in 1..track.fixes.size {
    point = @pixel(track.fixes[i].at)
    if is_missed(track.fixes, i - 1, track.patience) {
      points.extend([@pixel(track.fixes[i - 1].at), point])
      is_seen.extend([true, false])
    } else if point.distance_to(points[points.size - 1]) >= 1.0 {
      points.push(point)
      is_seen.push(true)
    }
  }

  Route {
    seen: path_through(points, is_seen),
    silent: path_through(points, is_seen.map(it => not it)),
  }
}
