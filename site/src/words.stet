// How times, distances and lists are written on the page.
import ./rules/bird { mark_meters }

// As on a stopwatch: 4:05, or 1:04:05. Nothing is rounded, so the figures shown add up.
pub fn stopwatch(seconds: Int) -> Text {
  if seconds < 0 { return "−{stopwatch(-seconds)}" }
  (hours, minutes, rest) = (seconds / 3600, seconds / 60 % 60, (seconds % 60).zero_pad(2))
  if hours > 0 { "{hours}:{minutes.zero_pad(2)}:{rest}" } else { "{minutes}:{rest}" }
}

pub fn signed(seconds: Int) -> Text {
  if seconds > 0 { "+{stopwatch(seconds)}" } else { stopwatch(seconds) }
}

// The time so many seconds after the release, written as 08h15 so that it isn't taken for minutes
// and seconds. The release is on day 1.
pub fn clock(release: Int, seconds: Int) -> Text {
  minutes = (release + seconds).floor_mod(86_400) / 60
  with_day("{(minutes / 60).zero_pad(2)}h{(minutes % 60).zero_pad(2)}", release, seconds)
}

// The same to the second, as 08:15:30.
pub fn exact_clock(release: Int, seconds: Int) -> Text {
  time = (release + seconds).floor_mod(86_400)
  parts = [time / 3600, time / 60 % 60, time % 60]
  with_day(parts.map(part => part.zero_pad(2)).join(":"), release, seconds)
}

fn with_day(time: Str, release: Int, seconds: Int) -> Text {
  day = 1 + (release + seconds).floor_div(86_400) - release.floor_div(86_400)
  if day > 1 { "{time} on day {day}" } else { time }
}

pub fn two_decimals(hundredths: Int) -> Text {
  "{hundredths / 100}.{(hundredths % 100).zero_pad(2)}"
}

pub fn km(mark: Int) -> Text {
  tenths = mark * mark_meters / 100
  if tenths % 10 == 0 { "{tenths / 10}" } else { "{tenths / 10}.{tenths % 10}" }
}

pub fn listed(names: [Text]) -> Text {
  if names.size < 2 { return names.join("") }
  "{names[..names.size - 1].join(", ")} and {names[names.size - 1]}"
}

expect [0, 65, -65, 3725].map(signed) == ["0:00", "+1:05", "−1:05", "+1:02:05"]
expect clock(86_400 + 8 * 3600, 359) == "08h05"
expect exact_clock(8 * 3600, 86_400 + 65) == "08:01:05 on day 2"
expect two_decimals(82_407) == "824.07"
expect km(120) == "12" and km(5) == "0.5"
expect listed(["A"]) == "A" and listed(["A", "B", "C"]) == "A, B and C"

test "no two minutes of a race read the same" (release: i32, earlier: u16, minutes: u16) {
  later = Int(earlier) + 1 + minutes
  expect clock(release, 60 * Int(earlier)) != clock(release, 60 * later)
}
