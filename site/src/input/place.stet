const earth_radius = 6_371_000.0

// A position on the globe, in degrees.
pub data Place { latitude: F64, longitude: F64 }

pub fn Place.from_cells(latitude: Str, longitude: Str) -> Place? {
  Place {
    latitude: try read_degrees(latitude, 90.0),
    longitude: try read_degrees(longitude, 180.0),
  }
}

// Reads "51.13, 4.57", or the same with decimal commas, as in "51,13 4,57".
pub fn Place.parse(text: Str) -> Place? {
  spaced = text.replace(";", " ").replace(", ", " ").trim()
  (latitude, longitude) = if spaced.has(' ') { spaced.cut(' ') } else { spaced.cut(',') }
  Place.from_cells(latitude, try longitude)
}

pub fn Place.degrees(self) -> Text { "{@latitude.to_fixed(4)}, {@longitude.to_fixed(4)}" }

pub fn Place.meters_to(self, other: Place) -> F64 {
  (from, to) = (@latitude.to_radians(), other.latitude.to_radians())
  east = (other.longitude - @longitude).to_radians()
  haversine = ((to - from) / 2.0).sin().powi(2) + from.cos() * to.cos() * (east / 2.0).sin().powi(2)
  2.0 * earth_radius * min(haversine, 1.0).sqrt().asin()
}

// In degrees clockwise from north.
pub fn Place.bearing_to(self, other: Place) -> F64 {
  (from, to) = (@latitude.to_radians(), other.latitude.to_radians())
  east = (other.longitude - @longitude).to_radians()
  northward = from.cos() * to.sin() - from.sin() * to.cos() * east.cos()
  (east.sin() * to.cos()).atan2(northward).to_degrees()
}

pub fn Place.moved(self, meters: F64, bearing: F64) -> Place {
  (from, arc, heading) = (@latitude.to_radians(), meters / earth_radius, bearing.to_radians())
  to = (from.sin() * arc.cos() + from.cos() * arc.sin() * heading.cos()).asin()
  east = (heading.sin() * arc.sin() * from.cos()).atan2(arc.cos() - from.sin() * to.sin())
  Place { latitude: to.to_degrees(), longitude: @longitude + east.to_degrees() }
}

fn read_degrees(text: Str, limit: F64) -> F64? {
  degrees = try text.trim().replace(",", ".").to_float()
  if degrees.abs() <= limit { degrees } else { none }
}
