// How far a collector could travel in each era.
import time
import ./dates { Day, Span }
import ./places { Km, farthest_km }
import ./sheet { Column, Mistake }

const all_time = Span { first: -719_528, last: 2_932_896 }  // The years 0 to 9999

// An era that the file doesn't give is one in which any journey is possible.
data Era { days: Span, km_per_day: Km, is_given: Bool }

// The eras cover all of time. `slowest` lets most journeys pass without a look at them.
pub type Speeds { eras: List<Era>, slowest: Km }

const columns: List<Column> = [
  Column { headings: ["from"] },
  Column { headings: ["to"] },
  Column { headings: ["km_per_day"] },
]

pub fn read(text: Str) -> Speeds {
  var given = sheet.read(text, columns).map(row => (row.line, read_era(row)))
  if given.is_empty() { fail Mistake { line: 1, message: "there are no speeds" } }
  given.sort_by(((_, era)) => era.days.first)

  var eras = List<Era>(), next: Int = all_time.first
  for (line, era) in given {
    if era.days.first < next {
      fail Mistake { line, message: "these years overlap another row's" }
    }

    fill_gap(edit eras, next, era.days.first - 1)
    eras.push(era)
    next = era.days.last + 1
  }

  fill_gap(edit eras, next, all_time.last)
  slowest = eras.map(era => era.km_per_day).min() else panic("there's at least one era")
  Speeds { eras, slowest }
}

fn fill_gap(edit eras: List<Era>, first: Int, last: Int) {
  if first > last { return }
  eras.push(Era { days: Span { first, last }, km_per_day: farthest_km, is_given: false })
}

fn read_era(row: sheet.Row) -> Era {
  [from, to, speed] = row.cells else panic("there's a cell for each column")
  first = read_years(from, row.line).first
  last = read_years(to, row.line).last
  if last < first {
    fail Mistake { line: row.line, message: "the era ends before it begins" }
  }

  some(km) = speed.parse_digits(10) else fail bad_speed(row.line)
  if km == 0 { fail bad_speed(row.line) }

  // A day at `farthest_km` reaches anywhere, so a higher speed means just the same.
  Era { days: Span { first, last }, km_per_day: min(km, farthest_km), is_given: true }
}

fn bad_speed(line: Size) -> Mistake {
  Mistake { line, message: "km_per_day has to be a whole number above 0" }
}

// A blank cell leaves that end of the era open.
fn read_years(cell: Str, line: Size) -> Span {
  if cell.is_empty() { return all_time }
  if cell.parse_digits(10) is not none and dates.parse(cell)?.start.days() is some(days) {
    return days
  }

  fail Mistake { line, message: "from and to have to be four-digit years, or blank" }
}

// Whether the file gives a speed for every one of these days.
pub fn Speeds.covers(self, days: Span) -> Bool {
  @eras.all(era => era.is_given or era.days_within(days.first, days.last) == 0)
}

fn Era.days_within(self, first: Day, last: Day) -> Int {
  max(min(last, @days.last) - max(first, @days.first) + 1, 0)
}

// How far one could go from the morning of `start` to the evening of `end`. Labels give no hour,
// so both days count in full.
pub fn Speeds.reach(self, start: Day, end: Day) -> Int {
  @eras.sum(era => era.km_per_day * era.days_within(start, end))
}

// Whether someone could be in one place on `start`, and `km` away on `end`.
pub spec fn in_reach(speeds: Speeds, km: Km, start: Day, end: Day) -> Bool {
  start <= end
    and (speeds.surely_allows(km, start, end)
      or km <= speeds.eras.sum(era => era.km_per_day * era.days_within(start, end)))
}

pub fn Speeds.allows(self, km: Km, start: Day, end: Day) -> Bool {
  claim result == in_reach(self, km, start, end)

  start <= end and (@surely_allows(km, start, end) or km <= @reach(start, end))
}

// A quick test, which says yes only if even the slowest era would allow the journey.
pub fn Speeds.surely_allows(self, km: Km, start: Day, end: Day) -> Bool {
  start <= end and km <= @slowest * (end - start + 1)
}

// Setting out earlier or arriving later never makes a journey impossible.
pub proof fn more_time_helps(speeds: Speeds, km: Km, start: Day, end: Day) {
  claim every earlier: Day, later: Day {
    if earlier <= start and end <= later and in_reach(speeds, km, start, end) {
      in_reach(speeds, km, earlier, later)
    }
  }
}
