test read_distance {
  "22250"                => 22_250
  " 1000 "               => 1000
  "2000000"              => 2_000_000
  "999"                  => none
  "2000001"              => none
  "22 km"                => none
  "22.250"               => none
  "22,250"               => none
  "-22250"               => none
  "99999999999999999999" => none
}

// The release is at 08:00 on 2026-06-14, on a clock that's two hours ahead of UTC.
fn summary(text: Str) -> List<Text> {
  release = (Stamp.parse("2026-06-14 08:00") else panic("it's a time")).seconds
  read = read_clockings(text, ["Ace", "Chérie", "ACE", "Smith, J"], release, 7200)
  read.earliest.map(it => "{it.name} {it.bird else -1} {it.seconds}")
    + read.skipped.map(number => "line {number}")
}

test "a clocking has the records' separators and forms of time" {
  line = each(
    "Ace, 08:25:20",
    "\u{feff} Ace ;8:25:20;\r\n",
    "Ace\t14/06/2026 08:25:20",
    "Ace|2026-06-14 08:25:20",
    "\"Ace\",08:25:20.9",
    "Ace;2026-06-14T06:25:20,5Z",
  )

  expect summary(line) == ["Ace 0 1520"]
}

test "a name may have a comma in it" {
  expect summary(each("Smith, J;08:01", "\"Smith, J\",08:01")) == ["Smith, J 3 60"]
}

test "capitals are ignored, unless only they tell two birds apart" {
  expect summary("CHÉRIE,08:03\nace,08:01\nACE,08:02") == ["Chérie 1 180", "Ace 0 60", "ACE 2 120"]
}

test "the earliest clocking counts, for a name that isn't on the chart too" {
  expect summary("Ace,08:02\nwitpen,08:05\nace,08:01\nWitpen,08:04\nAce,08:03\nAce,07:00")
    == ["Ace 0 60", "Witpen -1 240", "line 6"]
}

test "a clocking has to be after the release, and within the 96 hours" {
  text = "A,08:00:00\nB,08:00:01\nC,2026-06-18 08:00:00\nD,2026-06-18 08:00:01\nE,07:00"
  expect summary(text) == ["B -1 1", "C -1 345600", "line 1", "line 4", "line 5"]
}

test "a line that can't be read is skipped, and blank ones are counted" {
  line =
    each("Ace", "Ace, later", ", 08:01", "Ace, 08:01, 08:02", "Ace, 2026-06-15", "\"Ace, 08:01")
  expect summary("\n  \n{line}\nAce,08:05") == ["Ace 0 300", "line 3"]
}

type Name = Int where 0 <= it < 4
type Minute = Int where 470 <= it < 490

test "each name has its earliest valid line, and every other line is skipped" (
  lines: List<(Name, Minute)>,
) {
  names = ["Chérie", "CHÉRIE", "Witpen", "witpen"]
  text = lines.map(((name, minute)) => "{names[name]},{minute / 60}:{(minute % 60).zero_pad(2)}\n")
  read = read_clockings(text.join(""), ["Chérie"], 480 * 60, none)
  for (who, bird) in [(0, some(Size(0))), (1, none)] {
    first = lines.filter(it => it.0 / 2 == who and it.1 > 480).map(it => 60 * (it.1 - 480)).min()
    found = read.earliest.filter(it => it.bird == bird)
    expect found.size <= 1 and found.first().map(it => Int(it.seconds)) == first
  }

  expect read.skipped == List.filled_by(lines.size, i => i + 1).filter(n => lines[n - 1].1 <= 480)
}

test "no text makes the reader panic" (text: Text) { _ = summary(text) }
