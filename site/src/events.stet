// The things that happened to each bird, in words, for the chart's markers and the diary.
import ./race { Race }
import ./rules/meetings { Meeting }
import ./rules/span { Span }
import ./rules/standings { Stretch }
import ./words { listed, stopwatch }

// An event is measured from this many marks before it to as many after.
const margin_marks = 10

pub table Kind | label: Str {
  split        | "Split"
  reunion      | "Reunion"
  join         | "First meeting"
  circling     | "Circled"
  rest         | "Landed"
  dropout      | "Tracker silent"
  home         | "Home"
  record_end   | "Record ends"
}

// `text` reads on from the bird's name.
pub data Event { bird: Size, kind: Kind, span: Span, text: Text }

pub fn diary(race: Race, bird: Size) -> List<Event> {
  claim tells(result, :rest, race.birds()[bird].track.rests)
  claim tells(result, :dropout, race.birds()[bird].track.dropouts)

  meetings = race.meetings.filter_map(meeting => meeting_for(race, meeting, bird))

  // A split shows a moment after the landing that caused it, and reads well there.
  (doings(race, bird) + meetings).sorted_by(event => (event.kind == :home, event.span.from))
}

// Returns what a bird did by itself.
pub fn doings(race: Race, bird: Size) -> List<Event> {
  // The rests that are told are the track's, all of them, and so none is in a dropout.
  claim tells(result, :rest, race.birds()[bird].track.rests)
  claim tells(result, :dropout, race.birds()[bird].track.dropouts)

  track = race.birds()[bird].track
  var events = spells(bird, :circling, "circled", race.circling[bird])
  events += spells(bird, :rest, "landed, and rested", track.rests)
  events += spells(bird, :dropout, "sent no positions", track.dropouts)
  events.push(
    if race.arrival(bird) is some(time) {
      Event { bird, kind: :home, span: instant(time), text: "got home" }
    } else {
      Event { bird, kind: :record_end, span: instant(track.span().to), text: "was last recorded" }
    }
  )

  events
}

// The events of this kind are these spans, all of them and no others.
spec fn tells(events: [Event], kind: Kind, spans: [Span]) -> Bool {
  (every event in events {
    if event.kind == kind { spans.has(event.span) }
  })
    and every span in spans {
      any event in events { event.kind == kind and event.span == span }
    }
}

// Tells a meeting from one bird's side, or returns none if it had no part in it.
pub fn meeting_for(race: Race, meeting: Meeting, bird: Size) -> Event? {
  claim if result is some(event) { event.kind is :split | :reunion | :join }

  own = try meeting.parties.first_where(party => party.has(bird))
  others = names(race, meeting.parties.filter(party => not party.has(bird)).flatten())
  var text = match meeting.change {
    :split => "parted from {others}"
    :reunion => "was reunited with {others}"
    :join => "fell in with {others}"
  }

  if own.size > 1 and own != meeting.parties[0] {
    text.add(", along with {names(race, own.filter(mate => mate != bird))}")
  }

  kind: Kind = match meeting.change {
    :split => :split
    :reunion => :reunion
    :join => :join
  }

  Event { bird, kind, span: instant(meeting.time), text }
}

// Where to put the cursors, to see what the event cost.
pub fn Event.surroundings(self, race: Race) -> Stretch {
  bird = race.birds()[@bird]
  Stretch {
    from: max(0, bird.mark_at(@span.from) - margin_marks),
    to: min(race.finish, bird.mark_at(@span.to) + margin_marks),
  }
}

fn spells(bird: Size, kind: Kind, verb: Str, spans: [Span]) -> List<Event> {
  spans.map(span => Event { bird, kind, span, text: "{verb} for {stopwatch(span.seconds())}" })
}

fn instant(time: Int) -> Span { Span { from: time, to: time } }

fn names(race: Race, birds: [Size]) -> Text {
  if birds.size > 4 {
    "{birds.size} birds"
  } else {
    listed(birds.map(bird => race.birds()[bird].name))
  }
}
