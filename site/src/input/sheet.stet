// The fancier's race sheet, and how its distance and its clockings are read.
import csv
import json { Json }
import unicode
import ../rules/ranking { Clocking, Elapsed }
import ./records { cells_of }
import ./stamps { Stamp }

// The fields are as he typed them, and any may be blank.
pub data Sheet { release: Text = "", distance: Text = "", clockings: Text = "" }
pub Sheet is Json

// In meters.
pub type Distance = Int where 1000 <= it <= 2_000_000

pub fn read_distance(text: Str) -> Distance? { Distance.of(try text.trim().parse_digits(10)) }

const separators: List<csv.Separator> = [',', ';', '\t', '|']

// `earliest` has one clocking for each bird, and `skipped` the numbers of the lines that were no
// use.
pub data Clockings { earliest: List<Clocking>, skipped: List<Int> }

// `charted` has the names on the chart. `release` is on the records' clock, which is `offset` ahead
// of UTC.
pub fn read_clockings(text: Str, charted: [Text], release: Int, offset: Int?) -> Clockings {
  keys = charted.map(name => unicode.name_key(name))
  var earliest = Map<(Size?, Text), Clocking>(), skipped = List<Int>()
  for index, line in text.replace("\u{feff}", "").lines() {
    if line.is_blank() { continue }
    (name, seconds) = read_line(line, release, offset) else {
      skipped.push(index + 1)
      continue
    }

    key = unicode.name_key(name)
    bird: Size? = charted.find(name) else keys.find(key)
    clocking = Clocking { name: if bird is some(i) { charted[i] } else { name }, bird, seconds }
    edit known = earliest.get_or_insert((bird, key), clocking)
    if seconds < known.seconds { known = clocking }
  }

  Clockings { earliest: earliest.values(), skipped }
}

// One line is too little to guess the separator from, so each is tried.
fn read_line(line: Str, release: Int, offset: Int?) -> (Text, Elapsed)? {
  midnight = release - release.floor_mod(86_400)
  for separator in separators {
    cells = cells_of(line, separator) catch _ { continue }
    [name, time, ..] = cells else continue
    if name.is_blank() or cells[2..].any(cell => not cell.is_blank()) { continue }
    stamp = Stamp.parse(time.trim(), midnight: midnight) else continue
    return ("{name.trim()}", try Elapsed.of(stamp.on_clock(offset) - release))
  }

  none
}
