import ./flights { Leg, birds_on, flight }
import ./flocking { Flocking }
import ./track { Track }

fn meetings_of(tracks: [Track]) -> List<Meeting> {
  birds = birds_on(tracks)
  find_meetings(birds, Flocking(birds, 2000).eras)
}

fn beside_a_pair(legs: [Leg], left: Int = 0) -> List<Meeting> {
  meetings_of([flight(legs, left: left), flight([:fly(900, 20, 0)]), flight([:fly(900, 20, 0)])])
}

test "a bird that strays and comes back makes a split and a reunion" {
  expect beside_a_pair([:fly(300, 20, 0), :fly(100, 20, 10), :fly(100, 20, -10), :fly(400, 20, 0)])
    == [
      Meeting { time: 345, change: :split, parties: [[1, 2], [0]] },
      Meeting { time: 495, change: :reunion, parties: [[1, 2], [0]] },
    ]
}

test "birds that never flew together aren't reunited" {
  expect beside_a_pair([:fly(100, 20, -10), :fly(800, 20, 0)], left: 1000)
    == [Meeting { time: 90, change: :join, parties: [[1, 2], [0]] }]
}

test "a bird that lands splits off, but a flock that lands together doesn't split" {
  expect beside_a_pair([:fly(300, 20, 0), :sit(300)]).map(meeting => meeting.change) == [:split]
  resting = flight([:fly(300, 20, 0), :sit(300), :fly(300, 20, 0)])
  expect meetings_of([resting, resting]).is_empty()
}

test "a dropout, or the end of a record, is neither a split nor a reunion" {
  expect beside_a_pair([:fly(300, 20, 0), :silence(200, 20), :fly(200, 20, 0)]).is_empty()
}
