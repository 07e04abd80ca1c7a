// When collectors are known to have worked, and where their expeditions went.
import ./aliases { Aliases }
import ./catalog { Collector }
import ./dates { Span }
import ./places { Km, Place, farthest_km }
import ./sheet { Column, Mistake, Row }

// The texts have the cells as they were typed, for the report.
pub data Period { days: Span, days_text: Text, area: Area? }
pub data Area { point: Place, point_text: Text, within_km: Km, within_text: Text }

// How far outside the area a place is. That's 0 or less for one that's in it.
pub fn Area.km_beyond(self, place: Place) -> Int { places.distance(place, @point) - @within_km }

// `by_collector` has each collector's periods in the file's order, by the key of their usual name.
// `owners` has each row's line and that key, which is none if the row's name is nobody's.
pub type Periods { by_collector: Map<Text, List<Period>>, owners: List<(Size, Text?)> }

const columns: List<Column> = [
  Column { headings: ["collector"] },
  Column { headings: ["from"] },
  Column { headings: ["to"] },
  Column { headings: ["latitude"], is_optional: true },
  Column { headings: ["longitude"], is_optional: true },
  Column { headings: ["within_km"], is_optional: true },
]

pub fn read(text: Str, known: Aliases) -> Periods {
  var periods = Periods { by_collector: Map(), owners: [] }
  for row in sheet.read(text, columns) {
    (name, period) = read_row(row)
    owner = known.collector(name).map(usual => aliases.key(usual))
    if owner is some(key) { periods.by_collector.get_or_insert(key, []).push(period) }
    periods.owners.push((row.line, owner))
  }

  periods
}

fn read_row(row: Row) -> (Str, Period) {
  [name, from, to, latitude, longitude, within] =
    row.cells else panic("there's a cell for each column")
  if name.is_empty() {
    fail Mistake { line: row.line, message: "a row needs a collector" }
  }

  first = read_date(from, row.line).first
  last = read_date(to, row.line).last
  if last < first {
    fail Mistake { line: row.line, message: "the period ends before it begins" }
  }

  area = read_area(latitude, longitude, within, row.line)
  (name, Period { days: Span { first, last }, days_text: "{from} to {to}", area })
}

fn read_date(cell: Str, line: Size) -> Span {
  if dates.parse(cell) is some(date) and date.end is none and date.days() is some(days) {
    return days
  }

  fail Mistake { line, message: "from and to each have to be a date on the calendar, not a range" }
}

fn read_area(latitude: Str, longitude: Str, within: Str, line: Size) -> Area? {
  blanks = [latitude, longitude, within].count(cell => cell.is_empty())
  if blanks == 3 { return none }
  if blanks > 0 {
    fail Mistake { line, message: "an area needs all of latitude, longitude and within_km" }
  }

  point = places.parse(latitude, longitude)?.place() else fail Mistake {
    line,
    message: "latitude and longitude have to be decimal degrees on the globe",
  }

  some(km) = within.parse_digits(10) else fail bad_radius(line)
  if km == 0 { fail bad_radius(line) }

  // Everywhere is within `farthest_km`, so a larger area means just the same.
  Area {
    point,
    point_text: "{latitude}, {longitude}",
    within_km: min(km, farthest_km),
    within_text: within,
  }
}

fn bad_radius(line: Size) -> Mistake {
  Mistake { line, message: "within_km has to be a whole number above 0" }
}

// The collector's periods in the file's order. There may be none.
pub fn Periods.of(self, collector: Collector) -> List<Period> {
  @by_collector.get(aliases.key(collector.name)) else []
}

// The lines of the rows that belong to none of these collectors.
pub fn Periods.stray_lines(self, collectors: [Collector]) -> List<Size> {
  keys = Set.of(collectors.map(collector => aliases.key(collector.name)))
  @owners
    .filter(((_, owner)) => not (owner is some(key) and keys.has(key)))
    .map(((line, _)) => line)
}
