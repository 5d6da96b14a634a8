// Where each value is in a row. The defaults are for records with no header.
pub data Columns {
  count: Int = 4,
  bird: Int? = 0,
  ring: Int? = none,
  date: Int? = none,
  time: Int = 1,
  latitude: Int = 2,
  longitude: Int = 3,
}

type Heading = name | ring | date | time | latitude | longitude | other

// Headings may be in English, Dutch or French.
table heading(word: Str) -> Heading {
  "bird" or "pigeon" or "name" or "duif" or "naam" or "nom" => :name
  "ring" or "ringnummer" or "bague" => :ring
  "date" or "datum"                 => :date
  "time" or "timestamp" or "datetime" or "tijd" or "tijdstip" or "heure" => :time
  "lat" or "latitude" or "breedte" or "breedtegraad" => :latitude
  "lon" or "lng" or "long" or "longitude" or "lengte" or "lengtegraad" => :longitude
  else                              => :other
}

// Returns none if the row isn't a header.
pub fn Columns.from_header(cells: [Text]) -> Columns? {
  headings = cells.map(cell => heading(cell.cut('(').0.trim().lower_ascii()))
  (date, time) = (headings.find(:date), headings.find(:time))
  Columns {
    count: cells.size,
    bird: headings.find(:name) else headings.find(:ring),
    ring: headings.find(:ring),
    date: if time is none { none } else { date },
    time: try (time else date),
    latitude: try headings.find(:latitude),
    longitude: try headings.find(:longitude),
  }
}
