// Writes positions as the rows that are pasted. Times are in seconds from 08:00 on 2026-06-14.
import ../../input/place { Place }

pub const eight = 8 * 3600

// The fifth decimal is about a meter.
pub fn write_row(name: Str, time: Str, place: Place, decimals: Size = 5) -> Text {
  "{name},{time},{place.latitude.to_fixed(decimals)},{place.longitude.to_fixed(decimals)}\n"
}

pub fn undated(seconds: Int) -> Text {
  time = eight + seconds
  [time / 3600 % 24, time / 60 % 60, time % 60].map(part => part.zero_pad(2)).join(":")
}

pub fn dated(seconds: Int) -> Text {
  "2026-06-{14 + (eight + seconds) / 86_400} {undated(seconds)}"
}
