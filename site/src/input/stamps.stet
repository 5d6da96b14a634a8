// The ways that trackers and spreadsheets write a time.
import time
import zone

// `seconds` is what the clock showed, counted from the start of 1970 or, with no date, from
// midnight. `offset` is how far that clock was ahead of UTC, if the text said.
pub data Stamp { seconds: Int, offset: Int? = none }

// A time with no date is on the day that begins at `midnight`.
pub fn Stamp.parse(text: Str, midnight: Int = 0) -> Stamp? {
  padded = if text.find(':') == 1 { "0{text}" } else { "{text}" }
  if time.TimeOfDay.parse(padded) is some(clock) {
    return Stamp { seconds: midnight + clock.ms_since_midnight() / 1000 }
  }

  // A date on its own would be read as midnight.
  if not text.has(':') { return none }
  parsed = try (zone.parse_iso8601(text) else parse_day_first(text))
  local = parsed.local_time()
  seconds = local.date.day_number() * 86_400 + local.time.ms_since_midnight() / 1000
  Stamp { seconds, offset: parsed.offset }
}

// Returns the time on a clock that's `offset` ahead of UTC. If either offset is unknown, the two
// clocks are taken to be the same.
pub fn Stamp.on_clock(self, offset: Int?) -> Int {
  (some(own), some(other)) = (@offset, offset) else return @seconds
  @seconds - own + other
}

fn parse_day_first(text: Str) -> zone.ParsedTime? {
  slashed = text.replace("-", "/").replace(".", "/")
  zone.parse("%d/%m/%Y %H:%M:%S", slashed) else zone.parse("%d/%m/%Y %H:%M", slashed)
}

expect Stamp.parse(each("8:01:05", "08:01:05")) == Stamp { seconds: 28_865 }

expect Stamp.parse(each("1970-01-02 08:01", "2/1/1970 8:01", "02-01-1970 08:01:00"))
  == Stamp { seconds: 115_260 }

expect Stamp.parse("1970-01-01T08:00:00+02:00") == Stamp { seconds: 28_800, offset: 7200 }
expect Stamp.parse(each("", "25:00", "2026-06-14", "noon")) is none
