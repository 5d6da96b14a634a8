import ../tests/helpers/flights { flight }

test "a bird that's seen to stay put for a minute is resting" {
  track = flight([:fly(60, 20, 0), :sit(60), :fly(60, 20, 0), :sit(50), :fly(60, 20, 0)])
  expect track.rests == [Span { from: 60, to: 120 }]
  expect track.dropouts.is_empty()
  expect track.sighting(15) == :flying(Point { x: -99_700.0, y: 0.0 })
  expect track.sighting(100) == :landed(Point { x: -98_800.0, y: 0.0 })
  expect track.sighting(291) == :unseen
}

test "a silence isn't a rest, even if the bird turns up in the same place" {
  track = flight([:fly(60, 20, 0), :silence(900, 0), :fly(60, 20, 0)])
  expect track.rests.is_empty()
  expect track.dropouts == [Span { from: 60, to: 960 }]
  expect track.sighting(500) == :unseen
}

test "a dropout in the middle of a rest is cut out of it" {
  track = flight([:sit(200), :silence(300, 0), :sit(150)])
  expect track.rests == [Span { from: 0, to: 200 }, Span { from: 500, to: 650 }]
}

test "a slow tracker is judged by its own pace, up to six minutes" {
  steady = flight([:silence(180, 20), :silence(180, 0), :silence(180, 20), :silence(360, 0)])
  expect steady.rests == [Span { from: 180, to: 360 }]
  expect steady.dropouts == [Span { from: 540, to: 900 }]

  hourly = flight([:silence(3600, 0), :silence(3600, 0)])
  expect hourly.rests.is_empty() and hourly.dropouts.size == 2
}
