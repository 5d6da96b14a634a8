test "a place is read with decimal points or decimal commas" {
  text = each("51.13, 4.57", "51.13,4.57", " 51,13  4,57 ", "51,13;4,57", "51,13, 4,57")
  expect Place.parse(text) == Place { latitude: 51.13, longitude: 4.57 }
}

test "anything else is refused" {
  expect Place.parse(each("", "Lier", "51.13", "91, 4", "51, 181", "nan, 4", "51,13,4,57")) is none
}

test "Paris is 264 km from Brussels, to the south-southwest" {
  brussels = Place { latitude: 50.8503, longitude: 4.3517 }
  paris = Place { latitude: 48.8566, longitude: 2.3522 }
  (meters, bearing) = (brussels.meters_to(paris), brussels.bearing_to(paris))
  expect (meters - 264_000.0).abs() < 500.0 and (bearing + 146.3).abs() < 0.2
  expect brussels.moved(meters, bearing).meters_to(paris) < 0.01
}
