import ../tests/helpers/flights { Leg, flight }

// Each stay that has a rest, as its range of landing times and its range of takeoff times.
fn stays_after_flying(legs: [Leg]) -> List<Text> {
  stays = find_stays(flight([Leg.fly(100, 20, 0)] + legs)).filter(stay => stay.has_rest())
  stays.map(it => {
    "{it.landing.earliest}-{it.landing.latest} {it.takeoff.earliest}-{it.takeoff.latest}"
  })
}

test "a stay that's seen from end to end is its rest" {
  expect stays_after_flying([:sit(200), :fly(100, 20, 0), :sit(100), :fly(100, 20, 0)])
    == ["100-100 300-300", "400-400 500-500"]
}

test "a dropout on the spot doesn't end a stay, but one that ends elsewhere does" {
  expect stays_after_flying([:sit(200), :silence(100, 0), :sit(100), :fly(100, 20, 0)])
    == ["100-100 500-500"]
  expect stays_after_flying([:sit(200), :silence(100, 4), :sit(100), :fly(100, 20, 0)])
    == ["100-100 300-400", "300-400 500-500"]
}

test "a dropout at either end hides when the bird came or went, and so does the record's end" {
  expect stays_after_flying([:silence(100, 10), :sit(200), :silence(100, 0), :fly(100, 20, 0)])
    == ["100-200 400-500"]
  expect stays_after_flying([:sit(200)]) == ["100-100 300-301"]
}

test "a bird may have come down wherever its tracker went silent, or was heard again" {
  stays = find_stays(flight([:fly(100, 20, 0), :silence(100, 20), :fly(100, 20, 0)]))
  expect stays.map(stay => stay.landing.latest) == [100, 200, 300]
  expect not stays.any(stay => stay.has_rest())
}
