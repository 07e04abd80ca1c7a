// The common ways to copy a label wrongly, and what the label would have said in each case.
import time
import ./catalog { Field, Label }
import ./dates { Parts, TwoDigits, TypedDate }
import ./field_numbers { TypedNumber }
import ./places { Degrees, TypedPlace }

pub table Slip   | description: Str {
  day_and_month  | "day and month swapped"
  year_by_one    | "year off by one"
  century        | "wrong century"
  roman_month    | "Roman month misread"
  lost_minus     | "minus sign lost"
  stray_minus    | "minus sign added"
  both_signs     | "both signs wrong"
  axes           | "latitude and longitude swapped"
  decimal_point  | "decimal point misplaced"
  swapped_digits | "two digits swapped"
  misread_digit  | "digit misread"
  repeated_digit | "digit typed twice"
}

// The label with one slip in one field undone. It needn't be a real date or place.
pub data Candidate { slip: Slip, field: Field, label: Label }

// Digits that look alike in handwriting.
const similar_digits = ["17", "38", "56", "49"]

// Roman months that differ by their order or by one stroke, and II, which looks like 11.
const similar_months: List<(TwoDigits, TwoDigits)> = [
  (4, 6),
  (9, 11),
  (2, 11),
  (1, 2),
  (2, 3),
  (4, 5),
  (5, 6),
  (6, 7),
  (7, 8),
  (9, 10),
  (10, 11),
  (11, 12),
]

// The other two fields are as they were typed.
pub spec fn changes_one_field(typed: Label, candidate: Candidate) -> Bool {
  opaque
  Candidate { field, label, .. } = candidate
  (field == :date or label.date == typed.date)
    and (field == :place or label.place == typed.place)
    and (field == :number or label.number == typed.number)
}

// If two slips lead to the same label, the commoner one is named.
pub fn candidates(label: Label) -> List<Candidate> {
  claim every candidate in result { changes_one_field(label, candidate) }

  var all = List<Candidate>()
  if label.date is some(typed) {
    for (slip, date) in date_slips(typed) {
      all.push(Candidate { slip, field: :date, label: Label { ..label, date } })
    }
  }

  if label.place is some(typed) {
    for (slip, place) in place_slips(typed) {
      all.push(Candidate { slip, field: :place, label: Label { ..label, place } })
    }
  }

  if label.number is some(typed) {
    for (slip, number) in number_slips(typed) {
      all.push(Candidate { slip, field: :number, label: Label { ..label, number } })
    }
  }

  var seen = Set.of([label])
  all.filter(candidate => seen.add(candidate.label))
}

// In a range, a slip may be in either end, or the same one in both.
fn date_slips(date: TypedDate) -> List<(Slip, TypedDate)> {
  starts = parts_slips(date.start)
  var found = starts.map(((slip, start)) => (slip, TypedDate { ..date, start }))
  typed_end = date.end else return found
  for (slip, end) in parts_slips(typed_end) {
    found.push((slip, TypedDate { ..date, end }))
    for (other, start) in starts {
      if other == slip and is_shared(slip, (date.start, typed_end), (start, end)) {
        found.push((slip, TypedDate { start, end }))
      }
    }
  }

  found
}

// Whether one slip explains both ends of a range, when each has a slip of this kind. Any but a swap
// of day and month changes just one part of an end.
fn is_shared(slip: Slip, typed: (Parts, Parts), corrected: (Parts, Parts)) -> Bool {
  if slip == :day_and_month { return true }
  years = corrected.0.year - typed.0.year
  if years != 0 { return corrected.1.year - typed.1.year == years }
  month = corrected.0.month
  typed.0.month == typed.1.month and month != typed.0.month and month == corrected.1.month
}

// A part that the label leaves out stays out, and one that it gives is never blanked.
fn parts_slips(parts: Parts) -> List<(Slip, Parts)> {
  var found = List<(Slip, Parts)>()
  found.push((:day_and_month, Parts { ..parts, month: parts.day, day: parts.month }))
  for (slip, change) in [(Slip.year_by_one, 1), (Slip.century, 100)] {
    for shifted in [parts.year - change, parts.year + change] {
      if time.Year.of(shifted) is some(year) { found.push((slip, Parts { ..parts, year })) }
    }
  }

  for (a, b) in similar_months {
    if parts.month == a { found.push((:roman_month, Parts { ..parts, month: b })) }
    if parts.month == b { found.push((:roman_month, Parts { ..parts, month: a })) }
  }

  for (slip, year) in value_slips(parts.year, 4) { found.push((slip, Parts { ..parts, year })) }
  for (slip, month) in value_slips(parts.month, 2) { found.push((slip, Parts { ..parts, month })) }
  for (slip, day) in value_slips(parts.day, 2) { found.push((slip, Parts { ..parts, day })) }
  found.filter(((_, slipped)) => (slipped.month == 0) == (parts.month == 0))
}

fn place_slips(place: TypedPlace) -> List<(Slip, TypedPlace)> {
  var found = List<(Slip, TypedPlace)>()
  for (slip, latitude) in degree_slips(place.latitude) {
    found.push((slip, TypedPlace { ..place, latitude }))
  }

  for (slip, longitude) in degree_slips(place.longitude) {
    found.push((slip, TypedPlace { ..place, longitude }))
  }

  if scaled(place.latitude, -1) is some(latitude)
      and scaled(place.longitude, -1) is some(longitude) {
    found.push((:both_signs, TypedPlace { latitude, longitude }))
  }

  found.push((:axes, TypedPlace { latitude: place.longitude, longitude: place.latitude }))
  found
}

fn degree_slips(angle: Degrees) -> List<(Slip, Degrees)> {
  var found = List<(Slip, Degrees)>()
  if scaled(angle, -1) is some(opposite) {
    found.push((if angle < 0 { :stray_minus } else { :lost_minus }, opposite))
  }

  found.push((:decimal_point, angle.div(10, :half_even)))
  if scaled(angle, 10) is some(larger) { found.push((:decimal_point, larger)) }
  found
}

// Returns none if the result is too large to hold, and so is far off the globe.
fn scaled(angle: Degrees, factor: Int) -> Degrees? { angle.mul_div(factor, 1, :half_even) }

fn number_slips(number: TypedNumber) -> List<(Slip, TypedNumber)> {
  // Past this size, no one slip leads to a number that can be read.
  if number.digits.size > "{Int.max_value()}".size + 1 { return [] }
  typed = number.digits
  var found = digit_slips(typed)
  for at in 1..typed.size {
    if typed[at] == typed[at - 1] {
      found.push((:repeated_digit, "{typed[..at]}{typed[at + 1..]}"))
    }
  }

  found.map(((slip, digits)) => (slip, TypedNumber { ..number, digits }))
}

// Each result has the same number of digits, so it's in the same range as `value`.
fn value_slips(value: Int, width: Int) -> List<(Slip, Int)> {
  digit_slips(value.zero_pad(width)).map(((slip, digits)) => {
    (slip, digits.parse_digits(10) else panic("these are a few digits"))
  })
}

fn digit_slips(digits: Str) -> List<(Slip, Text)> {
  var found = List<(Slip, Text)>()
  for at in 1..digits.size {
    swapped = "{digits[..at - 1]}{Char(digits[at])}{Char(digits[at - 1])}{digits[at + 1..]}"
    found.push((:swapped_digits, swapped))
  }

  for at, digit in digits.bytes {
    pair = similar_digits.first_where(similar => similar.has(digit)) else continue
    other = if pair[0] == digit { pair[1] } else { pair[0] }
    found.push((:misread_digit, "{digits[..at]}{Char(other)}{digits[at + 1..]}"))
  }

  found
}

// The corrected value, as it should be typed.
pub fn Candidate.text(self) -> Text {
  value = match @field {
    :date => @label.date?.text()
    :place => @label.place?.text()
    :number => @label.number?.text()
  }

  value else panic("a slip is in a field that was read")
}
