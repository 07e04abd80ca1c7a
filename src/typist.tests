// Makes the slips that README.md lists. It goes from the label to the catalog, which is the
// opposite way from the program.
import random { Rng }
import time
import ./dates { Parts, TypedDate }
import ./journeys { Stops, draw_catalog, draw_restarts, pick }
import ./model { Specimen }
import ./places { TypedPlace }
import ./printed { Advice }

// The specimen as it was typed, and the advice that would put it right.
pub data Miscopy { typed: Specimen, cure: Advice }

// A catalog with anything from a few slips to very many. One collector may restart the numbers.
pub fn draw_typed_catalog(edit rng: Rng, stops: Stops) -> List<Specimen> {
  var specimens = draw_catalog(edit rng, stops)
  for _ in 0..rng.between(1, specimens.size) { add_slip(edit rng, edit specimens) }
  if rng.chance(0.25) {
    names_series = rng.chance(0.2)
    var restarted = draw_restarts(edit rng, 0, names_series)
    for _ in 0..rng.below(4) { add_slip(edit rng, edit restarted) }
    specimens.retain(specimen => specimen.collector != 0)
    specimens.append(restarted)
    rng.shuffle(edit specimens)
  }

  specimens
}

// A wrong date or place is often copied down to the other specimens of its stop.
fn add_slip(edit rng: Rng, edit specimens: [Specimen]) {
  at = rng.below(specimens.size)
  label = specimens[at]
  typed = miscopy(edit rng, label)?.typed else return
  if rng.chance(0.5) {
    for edit other in specimens {
      if (other.collector, other.date, other.place) == (label.collector, label.date, label.place) {
        other = Specimen { ..other, date: typed.date, place: typed.place }
      }
    }
  }

  specimens[at] = typed
}

// Returns none if the slip that's drawn would make no difference to this specimen.
pub fn miscopy(edit rng: Rng, label: Specimen) -> Miscopy? {
  (typed, field, value) = match rng.below(5) {
    0 | 1 => {
      date = try label.date
      (Specimen { ..label, date: miscopy_date(edit rng, date) }, "date", date.text())
    }
    2 | 3 => {
      place = try label.place
      (Specimen { ..label, place: miscopy_place(edit rng, place) }, "coordinates", place.text())
    }
    else => {
      if label.digits.is_empty() { return none }
      digits = miscopy_number(edit rng, label.digits)
      (Specimen { ..label, digits }, "field number", label.number_cell())
    }
  }

  if typed == label {
    none
  } else {
    Miscopy { typed, cure: Advice { id: label.id, field, value } }
  }
}

fn miscopy_date(edit rng: Rng, date: TypedDate) -> TypedDate {
  start = miscopy_parts(edit rng, date.start)
  end = date.end else return TypedDate { start }
  years = start.year - date.start.year
  match rng.below(4) {
    0 => TypedDate { start: swapped(date.start), end: swapped(end) }
    1 if years != 0 => TypedDate { start, end: years_later(end, years) }
    1 if start.day == date.start.day and end.month == date.start.month => {
      TypedDate { start, end: Parts { ..end, month: start.month } }
    }
    2 => TypedDate { ..date, end: miscopy_parts(edit rng, end) }
    else => TypedDate { start, end }
  }
}

fn miscopy_parts(edit rng: Rng, parts: Parts) -> Parts {
  match rng.below(6) {
    0 => swapped(parts)
    1 => years_later(parts, pick(edit rng, [-1, 1, -100, 100]))
    2 => Parts { ..parts, month: pick(edit rng, misread_months(parts.month)) }
    3 => Parts { ..parts, year: miscopy_value(edit rng, parts.year, 4) }
    4 => Parts { ..parts, month: miscopy_value(edit rng, parts.month, 2) }
    else => Parts { ..parts, day: miscopy_value(edit rng, parts.day, 2) }
  }
}

// After an earlier slip, the year may be too near 0000 or 9999 for this one.
fn years_later(parts: Parts, years: Int) -> Parts {
  Parts { ..parts, year: time.Year.of(parts.year + years) else parts.year }
}

fn swapped(parts: Parts) -> Parts {
  if parts.day == 0 { parts } else { Parts { ..parts, month: parts.day, day: parts.month } }
}

// A stroke is lost, added or on the wrong side, or II is taken for 11.
table misread_months(month: Int) -> List<Int> {
  1    => [2]
  2    => [1, 3, 11]
  3    => [2]
  4    => [5, 6]
  5    => [4, 6]
  6    => [4, 5, 7]
  7    => [6, 8]
  8    => [7]
  9    => [10, 11]
  10   => [9, 11]
  11   => [2, 9, 10, 12]
  12   => [11]
  else => [0]
}

fn miscopy_place(edit rng: Rng, place: TypedPlace) -> TypedPlace {
  TypedPlace { latitude, longitude } = place
  slipped = pick(edit rng, [
    (-latitude, longitude),
    (latitude, -longitude),
    (-latitude, -longitude),
    (longitude, latitude),
    (latitude * 10, longitude),
    (latitude, longitude * 10),
    (latitude.div(10, :down), longitude),
    (latitude, longitude.div(10, :down)),
  ])
  TypedPlace { latitude: slipped.0, longitude: slipped.1 }
}

fn miscopy_number(edit rng: Rng, digits: Str) -> Text {
  at = rng.below(digits.size)
  if rng.chance(0.3) {
    "{digits[..at + 1]}{digits[at..]}"
  } else {
    miscopy_digits(edit rng, digits)
  }
}

fn miscopy_value(edit rng: Rng, value: Int, width: Int) -> Int {
  miscopy_digits(edit rng, value.zero_pad(width)).to_int() else panic("they're digits")
}

fn miscopy_digits(edit rng: Rng, digits: Str) -> Text {
  var typed = copy digits.bytes
  at = rng.below(typed.size)
  if at > 0 and rng.chance(0.5) {
    typed.swap(at - 1, at)
  } else {
    typed[at] = "0728965134"[typed[at] - '0']  // Each digit's look-alike, or else itself
  }

  typed.utf8_lossy()
}
