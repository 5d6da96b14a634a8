// Where the badges for events go on the chart.
import ../events { Event, doings, meeting_for }
import ../race { Race }
import ../rules/point { Point }
import ./frame { Frame }

const badge_pixels = 17.0

// A marker that would cover another moves up or down by so many badges, which the margins allow.
const rows_to_try = [0.0, -1.0, 1.0, -2.0, 2.0]

// Events of one kind that would cover each other share a marker, as when a whole flock lands.
pub data Marker { at: Point, events: List<Event> } where not events.is_empty()

pub fn place_markers(race: Race, frame: Frame, events: [Event]) -> List<Marker> {
  var markers = List<Marker>()
  for event in events {
    // The line itself shows these.
    if event.kind is :dropout | :home { continue }
    at = frame.point_at(race, event.bird, (event.span.from + event.span.to) / 2) else continue
    if edit markers.first_where(it => it.events[0].kind == event.kind and it.covers(at))
        is some(marker) {
      marker.events.push(event)
    } else {
      markers.push(Marker { at, events: [event] })
    }
  }

  for i in 0..markers.size {
    spots = rows_to_try.map(row => markers[i].at.plus(Point { x: 0.0, y: row * badge_pixels }))
    free = spots.first_where(spot => not markers[..i].any(earlier => earlier.covers(spot)))
    markers[i].at = free else markers[i].at
  }

  markers
}

pub fn Marker.describe(self, race: Race) -> Text {
  told =
    @events.first_items(3).map(event => "{race.birds()[event.bird].name} {event.text}.").join(" ")
  if @events.size > 3 { "{told} And {@events.size - 3} more." } else { told }
}

// Prefers the chosen bird's own event.
pub fn Marker.event_for(self, chosen: Size) -> Event {
  @events.first_where(event => event.bird == chosen) else @events[0]
}

// One that has moved by just a badge is clear, however that was rounded.
fn Marker.covers(self, at: Point) -> Bool { @at.distance_to(at) < badge_pixels - 0.01 }

// Each meeting comes once, on its smallest party's line.
pub fn all_events(race: Race) -> List<Event> {
  own = List.filled_by(race.birds().size, bird => doings(race, bird)).flatten()
  meetings = race.meetings.filter_map(meeting => {
    meeting_for(race, meeting, meeting.parties[meeting.parties.size - 1][0])
  })

  own + meetings
}
