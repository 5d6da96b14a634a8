import ../tests/helpers/flights { birds_on, flight }
import ./track { Track }

// Each era's time and flocks, as in "0: 01 23".
fn history(tracks: [Track]) -> List<Text> {
  eras = Flocking(birds_on(tracks), 2000).eras
  eras.map(era => {
    flocks = era.grouping.flocks.map(flock => flock.map(bird => "{bird}").join(""))
    "{era.time()}: {flocks.join(" ")}".trim()
  })
}

fn straight(left: Int) -> Track { flight([:fly(600, 20, 0)], left: left) }

test "two birds whose paths cross don't make a flock" {
  expect history([straight(0), flight([:fly(600, 20, -5)], left: 1500)]) == ["0:"]
}

test "two flocks whose paths cross stay two flocks" {
  crossing = [1500, 1520].map(left => flight([:fly(600, 20, -5)], left: left))
  expect history([straight(0), straight(20), crossing[0], crossing[1]]) == ["0: 01 23", "615:"]
}

test "a flock takes three full minutes" {
  expect history([straight(0), flight([:fly(170, 20, 0)])]) == ["0:"]
  expect history([straight(0), flight([:fly(180, 20, 0)])]) == ["0: 01", "195:"]
}

test "a bird between two others joins them into one flock" {
  expect history([straight(0), straight(280), straight(140), straight(900)]) == ["0: 012", "615:"]
}

test "birds pair up at 150 meters, and part beyond 300" {
  expect history([straight(0), straight(151)]) == ["0:"]
  expect history([straight(0), flight([:fly(600, 20, 1)], left: 1)]) == ["0: 01", "300:"]
}

test "birds on the ground or in a dropout aren't flying as a flock" {
  expect history([flight([:sit(600)]), flight([:sit(600)])]) == ["0:"]
  silent = flight([:fly(200, 20, 0), :silence(190, 20), :fly(210, 20, 0)])
  expect history([straight(0), silent]) == ["0: 01", "210:", "390: 01", "615:"]
}
