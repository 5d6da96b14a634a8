import ../tests/helpers/flights { Leg, birds_on, flight }
import ./track { Track }

fn standings_of(tracks: [Track]) -> Standings { Standings(birds_on(tracks)) }

fn against_steady_leader(legs: [Leg]) -> Standings {
  standings_of([flight([:fly(1000, 20, 0)]), flight(legs)])
}

test "each kind of lost time is found where it happened" {
  // The third leg is flown at the leader's 20 m/s, but only 12 m/s of that is toward home.
  standings = against_steady_leader([
    :fly(100, 20, 0), :sit(300), :fly(50, 12, 16), :fly(50, 12, -16), :fly(200, 10, 0),
  ])

  expect standings.gap(1, 20) == 0 and standings.gap(1, 52) == 440
  expect standings.loss(1, Stretch { from: 0, to: 52 })
    == Ledger { resting: 300, wandering: 40, flying: 100 }
  expect standings.loss(1, Stretch { from: 32, to: 42 }) == Ledger { flying: 50 }
  expect standings.loss(0, Stretch { from: 0, to: 52 }) == Ledger {}
}

test "flying back and covering the same ground again is all wandering" {
  standings = against_steady_leader([:fly(100, 20, 0), :fly(50, -20, 0), :fly(100, 20, 0)])
  expect standings.loss(1, Stretch { from: 0, to: 30 }) == Ledger { wandering: 100 }
}

test "time lost in a dropout is never put down to resting" {
  standings = against_steady_leader([:fly(100, 20, 0), :silence(600, 0), :fly(100, 20, 0)])
  stretch = Stretch { from: 0, to: 40 }
  expect standings.loss(1, stretch) == Ledger { flying: 600 }
  expect standings.birds[1].track.silent_seconds(standings.time_on(1, stretch)) == 600
  expect standings.leader_silent_seconds(stretch) == 0
}

test "a leader that lands gives up its lead by resting, and not by slow flying" {
  standings = standings_of([
    flight([:fly(100, 20, 0), :sit(500), :fly(100, 20, 0)]),
    flight([:sit(200), :fly(200, 20, 0)]),
  ])

  expect standings.leads[20].bird == 0 and standings.leads[21].bird == 1

  // The lead passes at the next mark, which takes the second bird 5 seconds more.
  expect standings.loss(0, Stretch { from: 10, to: 40 }) == Ledger { resting: 295, flying: 5 }
  expect standings.loss(1, Stretch { from: 10, to: 40 }) == Ledger { resting: -205, flying: 5 }
}

test "a bird that lands out of the leading flock doesn't count as the leader resting" {
  lander = flight([:fly(100, 20, 0), :sit(500), :fly(100, 20, 0)])
  standings = standings_of([lander, flight([:fly(200, 20, 0)])])
  expect standings.loss(0, Stretch { from: 0, to: 40 }) == Ledger { resting: 500 }
  expect standings.loss(1, Stretch { from: 0, to: 40 }) == Ledger {}
}

test "a leader's dropout is reported, and isn't a rest either" {
  leader = flight([:fly(100, 20, 0), :silence(100, 0), :fly(100, 20, 0)])
  standings = standings_of([leader, flight([:fly(800, 5, 0)])])
  expect standings.leader_silent_seconds(Stretch { from: 0, to: 40 }) == 100
  expect standings.loss(1, Stretch { from: 0, to: 40 }) == Ledger { flying: 500 }
}

// The leader is silent for 100 seconds at 2 km, and goes on meanwhile at `leader_speed`.
fn silence_behind(leader_speed: Int, legs: [Leg]) -> Int {
  leader = flight([:fly(100, 20, 0), :silence(100, leader_speed), :fly(400, 20, 0)])
  follower = flight([Leg.sit(300), :fly(300, 20, 0)] + legs + [Leg.fly(100, 20, 0)])
  standings_of([leader, follower]).lost_in_silence(1, Stretch { from: 0, to: 100 })
}

test "what's won back in the leader's silence comes off a loss in silence, but not past 0" {
  expect silence_behind(0, [:silence(250, 0), :fly(100, 20, 0)]) == 150
  expect silence_behind(0, [:silence(70, 0), :fly(100, 20, 0)]) == 0
}

test "nothing is taken off a gain, or added for a loss where only the leader was silent" {
  expect silence_behind(0, [:silence(80, 25)]) == -20
  expect silence_behind(25, [:silence(250, 0), :fly(100, 20, 0)]) == 250
}

test "two dropouts in one 100 m count it once" {
  expect silence_behind(20, [:silence(70, 0), :sit(10), :silence(70, 0), :fly(100, 20, 0)]) == 150
}

test "a stretch is cut short where a record ends" {
  standings = against_steady_leader([:fly(100, 20, 0)])
  expect standings.covered(1, Stretch { from: 5, to: 90 }) == Stretch { from: 5, to: 20 }
  expect standings.covered(1, Stretch { from: 20, to: 90 }) is none
}

type Speed = Int where -25 <= it <= 25
type Tens = Int where 1 <= it <= 40
type AnyLeg = fly(Tens, Speed, Speed) | sit(Tens) | silence(Tens, Speed)

fn AnyLeg.leg(self) -> Leg {
  match self {
    :fly(tens, ahead, left) => :fly(tens * 10, ahead, left)
    :sit(tens) => :sit(tens * 10)
    :silence(tens, ahead) => :silence(360 + tens * 10, ahead)
  }
}

test "no part of a bird's time is negative, and silence stays in flying" (
  legs: List<AnyLeg>,
  from: u8,
  seconds: u16,
) {
  track = flight(legs.map(leg => leg.leg()))
  span = Span { from, to: Int(from) + seconds }
  spent = track.spent(span)
  expect spent.resting >= 0 and spent.wandering >= 0
  expect spent.flying >= track.silent_seconds(span)
}
