// Dates as the catalog gives them, and the days that they stand for.
import time

pub type Day = time.DayNumber

// A run of days, which includes both ends.
pub data Span { first: Day, last: Day } where first <= last

pub fn Span.has(self, day: Int) -> Bool { @first <= day <= @last }

pub fn Span.size(self) -> Int { @last - @first + 1 }

// How far apart the nearest days of two spans are, which is 0 if they overlap.
pub fn Span.days_from(self, other: Span) -> Int {
  max(max(other.first - @last, @first - other.last), 0)
}

// A year, month and day as they were typed, where 0 means that the label doesn't say. They needn't
// be on the calendar, since 1923-25-03 is just the kind of slip that we look for.
pub data Parts { year: time.Year, month: TwoDigits = 0, day: TwoDigits = 0 }
pub type TwoDigits = Int where 0 <= it <= 99

// One date, or a range if it has an `end`.
pub data TypedDate { start: Parts, end: Parts? = none }

const roman_months = ["i", "ii", "iii", "iv", "v", "vi", "vii", "viii", "ix", "x", "xi", "xii"]

// Reads 1923-05-14, 1923-05, 1923, 14.v.1923 or v.1923, or two of those with a slash between them.
pub fn parse(text: Str) -> TypedDate? {
  (before, after) = text.cut('/')
  start = try parse_parts(before.trim())
  end = after else return TypedDate { start }
  TypedDate { start, end: try parse_parts(end.trim()) }
}

fn parse_parts(text: Str) -> Parts? {
  (year, month, day) = match text.split_in(ascii_set("-.")) {
    [year] => (year, 0, 0)
    [year, month] if year.size == 4 and roman_month(year) is none => {
      (year, try two_digits(month), 0)
    }
    [year, month, day] if year.size == 4 => (year, try two_digits(month), try two_digits(day))
    // With the day first, the month has to be Roman, since 3.5.1923 could be March or May.
    [month, year] => (year, try roman_month(month), 0)
    [day, month, year] => (year, try roman_month(month), try two_digits(day))
    else => return none
  }

  if year.size != 4 { return none }
  Parts { year: try time.Year.of(try year.parse_digits(10)), month, day }
}

fn two_digits(text: Str) -> TwoDigits? { TwoDigits.of(try text.parse_digits(10)) }

fn roman_month(text: Str) -> TwoDigits? {
  (try roman_months.find_where(numeral => text.equals_no_case_ascii(numeral))) + 1
}

// Returns every day that the date could mean, or none if it isn't on the calendar.
pub fn Parts.days(self) -> Span? {
  if @month > 12 or (@month == 0 and @day != 0) { return none }
  (first_month, last_month) = if @month == 0 { (1, 12) } else { (@month, @month) }
  first_day = if @day == 0 { 1 } else { @day }
  last_day = if @day == 0 { time.days_in_month(@year, last_month) } else { @day }
  Span {
    first: (try time.Date.of(@year, first_month, first_day)).day_number(),
    last: (try time.Date.of(@year, last_month, last_day)).day_number(),
  }
}

// Returns none if either end isn't on the calendar, or if the range runs backward.
pub fn TypedDate.days(self) -> Span? {
  // There was no year 0000, which is how a database writes one that isn't known.
  if @start.year == 0 or @end?.year == 0 { return none }
  start = try @start.days()
  end = try (@end else @start).days()
  if end.last < start.first { return none }
  Span { first: start.first, last: end.last }
}

fn Parts.text(self) -> Text {
  var text = @year.zero_pad(4)
  if @month != 0 or @day != 0 { text.add("-{@month.zero_pad(2)}") }
  if @day != 0 { text.add("-{@day.zero_pad(2)}") }
  text
}

pub fn TypedDate.text(self) -> Text {
  if @end is some(end) { "{@start.text()}/{end.text()}" } else { @start.text() }
}
