// The scripts say what really happened, so they check the whole analysis from the outside.
import ../race { Race }
import ../rules/span { Span }

fn minutes(spans: [Span]) -> List<(Int, Int)> {
  spans.map(span => ((span.from + 30) / 60, (span.to + 30) / 60))
}

test "the analysis finds what Den Bonten was scripted to do" {
  race = Race(Invented.noyon.script().fly())
  bird = race.birds()[8]
  expect bird.name == "Den Bonten"
  expect minutes(bird.track.rests) == [(44, 57)]
  expect minutes(bird.track.dropouts) == [(146, 160)]
  expect minutes(race.circling[8]) == [(0, 3), (100, 103)]
}

test "it finds each scripted split and reunion, and no others" {
  race = Race(Invented.noyon.script().fly())
  found = race.meetings.map(meeting => {
    names = meeting.parties[1].map(bird => race.birds()[bird].name).sorted()
    "{meeting.change.name}: {names.join(", ")}"
  })

  expect found == [
    "split: Geschelpte, Schallie, Vosje, Zwartje",
    "split: Den Bonten, Kleine Dirk",
    "split: Den Bonten",
    "split: Schallie",
    "split: Marieke",
    "reunion: Schallie",
    "reunion: Marieke",
    "split: Zwartje",
    "reunion: Zwartje",
  ]
}

test "in every race the loft is found, and no fix is doubted" {
  set_time_limit(120s)
  race = Race(each(Invented.noyon, Invented.quievrain, Invented.bourges).script().fly())
  expect race.course.loft.meters_to(berlaar) < 30.0 and race.notes.is_empty()
}
