// Birds that share a roof, whether or not their trackers report in step.
import test_tabs
import ../helpers/page { diary_of, markers, meetings_of, open_race }
import ../helpers/readback { translation }
import ../helpers/short_race { Waypoint, half_minutes, path, stopping, straight }

with test_tabs

test "birds that land and leave together never part" {
  tab = open_race(path("Ace", stopping) + half_minutes("Dozy", stopping))
  expect diary_of(tab, "Ace") == ["08h10 landed, and rested for 20:00", "08h39 got home"]
  expect diary_of(tab, "Dozy") == ["08h10 landed, and rested for 19:00", "08h39 got home"]
  expect markers(tab) == [0, 0, 0]
}

test "they still part from a bird that flies on" {
  tab = open_race(path("Ace", straight) + path("Dozy", stopping) + half_minutes("Tardy", stopping))
  expect meetings_of(tab, "Ace") == ["08h10 parted from Dozy and Tardy"]
  expect meetings_of(tab, "Dozy") == ["08h10 parted from Ace"]
  expect meetings_of(tab, "Tardy") == ["08h10 parted from Ace"]
  expect markers(tab) == [1, 0, 0]
}

const early: List<Waypoint> = [(0, 0), (10, 10_000), (15, 10_000), (25, 20_000)]

test "birds that land together part once, when the first leaves" {
  tab = open_race(path("Ace", early) + each(path("Dozy", stopping), half_minutes("Dozy", stopping)))
  expect meetings_of(tab, "Ace") == ["08h15 parted from Dozy"]
  expect meetings_of(tab, "Dozy") == ["08h15 parted from Ace"]
  expect markers(tab) == [1, 0, 0]
}

test "birds that parted on the way are reunited as they leave together" {
  dozy = path("Dozy", [(0, 0), (5, 5000), (15, 10_000)] + stopping[2..])
  tab = open_race(path("Ace", stopping) + dozy)
  expect meetings_of(tab, "Ace") == ["08h05 parted from Dozy", "08h30 was reunited with Dozy"]
  expect meetings_of(tab, "Dozy") == ["08h05 parted from Ace", "08h30 was reunited with Ace"]
  expect markers(tab) == [1, 1, 0]
}

test "if they never shared a flock, that's their first meeting" {
  dozy = path("Dozy", [(0, 0), (12, 9600), (13, 10_000)] + stopping[2..])
  tab = open_race(path("Ace", stopping) + dozy)
  expect meetings_of(tab, "Ace") == ["08h30 fell in with Dozy"]
  expect meetings_of(tab, "Dozy") == ["08h30 fell in with Ace"]
  expect markers(tab) == [0, 0, 1]
}

test "a roof's markers don't cover each other" {
  late = path("Late", [(0, 0), (12, 9600), (13, 10_000), (30, 10_000), (110, 20_000)])
  slow = path("Slow", [(0, 0), (200, 20_000)])
  dozy = path("Dozy", stopping[..3] + [(110, 20_000)])
  tab = open_race(
    path("Ace", [(0, 0), (10, 10_000), (28, 10_000), (38, 20_000)]) + dozy + late + slow
  )
  spots = ["rest", "split", "join"].map(kind => translation(tab, ".marker:has(.kind-{kind})"))
  for i, spot in spots {
    expect spots[..i].all(other => other.distance_to(spot) > 16.9)
  }
}
