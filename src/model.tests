// Specimens as the tests of whole catalogs know them, and the rules worked out again from their
// words. It borrows the program's types, but none of its calendar, geometry or search.
import time
import ./dates { Parts, Span, TypedDate }
import ./places { TypedPlace }

pub const speeds_csv = "from,to,km_per_day\n,1899,300\n1900,,600\n"
const new_year_1900 = -25_567
pub const zeros = TypedPlace { latitude: 0, longitude: 0 }

pub data Specimen {
  id: Text,
  collector: Int?,  // Who it really was, or none if `name` doesn't say
  name: Text,
  date: TypedDate?,
  is_roman: Bool,
  place: TypedPlace?,
  prefix: Text,
  digits: Text,  // These are empty if there's no field number.
  ending: Text,
  series: Text,
}

pub fn csv_of(specimens: [Specimen]) -> Text {
  var text = "id,collector,date,latitude,longitude,field_number,series\n"
  for specimen in specimens {
    Specimen { id, name, series, .. } = specimen
    place: Text = specimen.place?.text() else ","
    text.add("{id},\"{name}\",{specimen.date_cell()},{place},{specimen.number_cell()},{series}\n")
  }

  text
}

pub fn Specimen.number_cell(self) -> Text {
  if @digits.is_empty() { "" } else { "{@prefix}{@digits}{@ending}" }
}

fn Specimen.date_cell(self) -> Text {
  date = @date else return ""
  if not @is_roman { return date.text() }
  [some(date.start), date.end].filter_map(end => end).map(end => roman_text(end)).join("/")
}

fn roman_text(parts: Parts) -> Text {
  numerals = ["i", "ii", "iii", "iv", "v", "vi", "vii", "viii", "ix", "x", "xi", "xii"]
  month = numerals.get(parts.month - 1) else return TypedDate { start: parts }.text()
  year = parts.year.zero_pad(4)
  if parts.day == 0 { "{month}.{year}" } else { "{parts.day}.{month}.{year}" }
}

// What a specimen with a usable date says about its collector.
pub data Sighting {
  id: Text,
  collector: Int,
  days: Span,
  place: TypedPlace?,
  run: (Text, Text),
  number: Int?,
}

// Returns none for a specimen that can't be compared with any other.
pub fn Specimen.sighting(self) -> Sighting? {
  Sighting {
    id: @id,
    collector: try @collector,
    days: try @days(),
    place: if @is_on_globe() and @place != zeros { @place } else { none },
    run: (@series, @prefix),
    number: @digits.to_int(),
  }
}

pub fn Specimen.has_unusable_cell(self) -> Bool {
  (@date is not none and @days() is none) or (@place is not none and not @is_on_globe())
}

pub fn Specimen.is_on_globe(self) -> Bool {
  @place is some(place) and place.latitude.abs() <= 90 and place.longitude.abs() <= 180
}

pub fn Specimen.days(self) -> Span? {
  date = try @date
  (first, last) = ((try days_of(date.start)).first, (try days_of(date.end else date.start)).last)
  if first <= last { Span { first, last } } else { none }
}

fn days_of(parts: Parts) -> Span? {
  Parts { year, month, day } = parts
  if year == 0 or (month == 0 and day != 0) { return none }
  first = (try time.Date.of(year, max(month, 1), max(day, 1))).day_number()
  if day != 0 { return Span { first, last: first } }
  if month != 0 {
    return Span { first, last: first + time.days_in_month(year, month) - 1 }
  }

  Span { first, last: (try time.Date.of(year, 12, 31)).day_number() }
}

// A row of the periods. An area is a point and a number of km.
pub data Stint { collector: Int, name: Text, from: Parts, to: Parts, area: (TypedPlace, Int)? }

pub fn periods_csv(stints: [Stint]) -> Text {
  var text = "collector,from,to,latitude,longitude,within_km\n"
  for stint in stints {
    area: Text = stint.area.map(((center, km)) => "{center.text()},{km}") else ",,"
    text.add(
      "\"{stint.name}\",{roman_text(stint.from)},{TypedDate { start: stint.to }.text()},{area}\n"
    )
  }

  text
}

fn Stint.days(self) -> Span {
  (some(from), some(to)) = (days_of(@from), days_of(@to)) else panic("they're on the calendar")
  Span { first: from.first, last: to.last }
}

// The sighting from its first covered day to its last, or none if it has no covered day.
pub fn held_to(stints: [Stint], sighting: Sighting) -> Sighting? {
  own = stints.filter(stint => stint.collector == sighting.collector)
  if own.is_empty() { return sighting }
  var included = Set<Int>(), on_expedition = Set<Int>(), in_area = Set<Int>()
  for stint in own {
    days = stint.days()
    is_inside = stint.area.map(((center, km)) => km_between(center, sighting.place) <= km)
    for day in max(days.first, sighting.days.first)..=min(days.last, sighting.days.last) {
      included.add(day)
      if is_inside is not none { on_expedition.add(day) }
      if is_inside == true { in_area.add(day) }
    }
  }

  covered = included.keys().filter(day => in_area.has(day) or not on_expedition.has(day))
  Sighting { ..sighting, days: Span { first: try covered.min(), last: try covered.max() } }
}

// By the straight line through the Earth, where the program uses the haversine.
pub fn km_between(a: TypedPlace?, b: TypedPlace?) -> Int {
  (some(here), some(there)) = (a, b) else return 0
  (p, q) = (point(here), point(there))
  chord = ((p.0 - q.0).powi(2) + (p.1 - q.1).powi(2) + (p.2 - q.2).powi(2)).sqrt()
  (12_742.0 * min(chord / 2.0, 1.0).asin()).floor().to_int() else panic("it's a distance")
}

fn point(place: TypedPlace) -> (F64, F64, F64) {
  north = (F64(place.latitude.units) / 1e6).to_radians()
  east = (F64(place.longitude.units) / 1e6).to_radians()
  (north.cos() * east.cos(), north.cos() * east.sin(), north.sin())
}

fn can_travel(km: Int, start: Int, end: Int) -> Bool {
  fast_days = max(end + 1 - max(start, new_year_1900), 0)
  start <= end and km <= 300 * (end - start + 1) + 300 * fast_days
}

fn has_lower_number(a: Sighting, b: Sighting) -> Bool {
  a.run == b.run and a.number is some(mine) and b.number is some(theirs) and mine < theirs
}

// The subject's days that the other leaves it, by coming as late or as early as it can.
fn days_left(other: Sighting, subject: Sighting, days: [Int]) -> List<Int> {
  if other.collector != subject.collector { return copy days }
  km = km_between(subject.place, other.place)
  may_lead = not has_lower_number(other, subject)
  may_follow = not has_lower_number(subject, other)
  days.filter(day => {
    (may_lead and can_travel(km, day, other.days.last))
      or (may_follow and can_travel(km, other.days.first, day))
  })
}

// Whether the subject has a day that none of the others rules out.
pub fn is_possible(others: [Sighting], subject: Sighting) -> Bool {
  var days = days_to_try(others, subject)
  for other in others { days = days_left(other, subject, days) }
  not days.is_empty()
}

// Whether the other rules out any of the subject's days.
pub fn objects_to(other: Sighting, subject: Sighting) -> Bool {
  days = days_to_try([other], subject)
  days_left(other, subject, days).size < days.size
}

// Whether the subject would still be impossible if any one stop of the others were wrong, even a
// different one for each of its days.
pub fn is_outnumbered(others: [Sighting], subject: Sighting) -> Bool {
  days = days_to_try(others, subject)
  var stops_against = Map<Int, Set<(Span, TypedPlace?)>>()
  for other in others {
    left = Set.of(days_left(other, subject, days))
    for day in days.filter(day => not left.has(day)) {
      stops_against.get_or_insert(day, Set()).add((other.days, other.place))
    }
  }

  days.all(day => stops_against.get(day) is some(stops) and stops.size >= 2)
}

// A slip can make a range last for centuries. Any journey takes under 70 days, so nothing changes
// from one day to the next farther than that from the ends of the others' dates.
fn days_to_try(others: [Sighting], subject: Sighting) -> List<Int> {
  Span { first, last } = subject.days
  if last - first < 366 { return List.filled_by(last - first + 1, at => first + at) }
  var days = Set.of([Int(first)])
  for end in others.flat_map(other => [other.days.first, other.days.last]) {
    for day in max(end - 70, first)..=min(end + 70, last) { days.add(day) }
  }

  days.keys()
}
