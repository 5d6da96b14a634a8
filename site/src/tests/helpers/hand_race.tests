// A race for the page tests, small enough to work out by hand. It runs due north for 24.25 km, so
// the finish is at 24 km, and there's a fix every minute from 08:00.
//
// - Ace flies 1,200 m a minute, and takes 20 minutes.
// - Mute flies beside Ace, with no fixes between 9.6 and 15.6 km.
// - Dozy flies with them to 6 km and rests for 5 minutes. It then zigzags west and back at the same
//   speed, which takes 10 minutes for 7.2 km, where Ace took 6. Its last 10.8 km, at 900 m a
//   minute, take 12 minutes, where Ace took 9.
// - Lost flies with Ace until its record ends at 4.8 km.
import test_tabs { BrowserTab }
import ./northward { north }
import ./page { open_race }
import ./rows { write_row }

pub fn hand_row(name: Str, minute: Int, meters: Int) -> Text {
  row_off_line(name, minute, meters, 0.0)
}

// `degrees` is how far round the loft the bird is, to the west of the line.
fn row_off_line(name: Str, minute: Int, meters: Int, degrees: F64) -> Text {
  place = north(24_250).moved(F64(24_250 - meters), 180.0 + degrees)
  write_row(name, "08:{minute.zero_pad(2)}", place, decimals: 8)
}

pub fn hand_records() -> Text {
  var text = ""
  for minute in 0..=21 {
    meters = min(1200 * minute, 24_250)
    text.add(hand_row("Ace", minute, meters))
    if minute <= 8 or minute >= 13 { text.add(hand_row("Mute", minute, meters)) }
    if minute <= 10 { text.add(hand_row("Dozy", minute, min(meters, 6001))) }
    if minute <= 4 {
      text.add(hand_row("Lost", minute, if minute == 4 { 4801 } else { meters }))
    }
  }

  var degrees = 0.0
  for hop in 1..=10 {
    // By the law of cosines, this turn makes the hop 1,200 m long while it gains 720.
    (from, to) = (F64(18_970 - 720 * hop), F64(18_250 - 720 * hop))
    turn = ((from * from + to * to - 1200.0 * 1200.0) / (2.0 * from * to)).acos().to_degrees()
    degrees += if hop <= 5 { turn } else { -turn }
    text.add(row_off_line("Dozy", 10 + hop, 6000 + 720 * hop, degrees))
  }

  for hop in 1..=13 {
    text.add(row_off_line("Dozy", 20 + hop, min(13_200 + 900 * hop, 24_250), degrees))
  }

  text
}

pub fn open_hand_race() -> BrowserTab { open_race(hand_records()) }
