// Builds readings for the other tests, along a line due north from the release.
import ../../input/place { Place }
import ../../input/records { Reading }

pub fn north(meters: Int) -> Place {
  Place { latitude: 50.0 + F64(meters) / 111_194.926_644_56, longitude: 4.0 }
}

// One reading a minute, at each of these distances from the release.
pub fn each_minute(meters: [Int], start: Int = 0) -> List<Reading> {
  List.filled_by(meters.size, i => Reading { time: start + i * 60, place: north(meters[i]) })
}
