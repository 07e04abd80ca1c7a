// Entries and speeds for the other tests, and a slow model of the rule to compare the code with.
import time
import ./aliases { Aliases }
import ./catalog { Catalog }
import ./conflicts { Entry, Number }
import ./dates { Parts, Span, TypedDate }
import ./places
import ./speeds { Speeds }

pub fn steady(km_per_day: Int) -> Speeds { speeds.read("from,to,km_per_day\n,,{km_per_day}\n") }

// An entry on the equator, where a degree of longitude is 111 km.
pub fn entry(first: Int, last: Int, longitude: Int?, number: Int? = none) -> Entry {
  Entry {
    record: 0,
    days: Span { first, last },
    place: if longitude is some(east) { places.parse("0", "{east}")?.place() } else { none },
    number: number.map(value => Number { sequence: 0, value }),
  }
}

pub fn on(day: Int, longitude: Int?, number: Int? = none) -> Entry {
  entry(day, day, longitude, number)
}

// A small world, in which generated entries often clash. It spans the change of speed in 1970.
pub data Sketch {
  start: Small,
  length: Length,
  longitude: Small?,
  number: Small?,
  has_prefix: Bool,
}

pub type Small = Int where 0 <= it <= 11

pub table Length | days: Int {
  exact          | 0
  two            | 1
  week           | 6
}

pub fn small_world_speeds() -> Speeds { speeds.read("from,to,km_per_day\n,1969,120\n1970,,250\n") }

pub fn Sketch.entry(self) -> Entry {
  var sketched = entry(@start - 6, @start - 6 + @length.days, @longitude, @number)
  if @has_prefix and edit sketched.number is some(number) { number.sequence = 1 }
  sketched
}

// The record at position N has the id rN. All are a degree further east, so that none is at 0, 0.
pub fn catalog_of(sketches: [Sketch]) -> Catalog {
  var text = "id,collector,date,latitude,longitude,field_number\n"
  for at, sketch in sketches.first_items(9) {
    days = sketch.entry().days
    date = "{time.Date.from_day_number(days.first)}/{time.Date.from_day_number(days.last)}"
    place: Text = if sketch.longitude is some(east) { "0,{east + 1}" } else { "," }
    number: Text = if sketch.number is some(value) {
      "{if sketch.has_prefix { "B" } else { "" }}{value}"
    } else {
      ""
    }

    text.add("r{at},X,{date},{place},{number}\n")
  }

  catalog.read(text, Aliases.empty())
}

// Written from the rule's words, with a day at a time.
pub fn model_agree(a: Entry, a_day: Int, b: Entry, b_day: Int) -> Bool {
  if a.number is some(x) and b.number is some(y) and x.sequence == y.sequence {
    if (x.value - y.value) * (a_day - b_day) < 0 { return false }
  }

  (some(here), some(there)) = (a.place, b.place) else return true
  var km = (here.longitude - there.longitude).abs().to_int(:down) * 111_195 / 1000
  for day in min(a_day, b_day)..=max(a_day, b_day) {
    km -= if day < 0 { 120 } else { 250 }
  }

  km <= 0
}

pub fn model_rules_out(other: Entry, subject: Entry, day: Int) -> Bool {
  for other_day in other.days.first..=other.days.last {
    if model_agree(subject, day, other, other_day) { return false }
  }

  true
}

// A typed date near the turn of a century. It may be partial, backward or off the calendar.
pub data DateSketch { start: PartsSketch, end: PartsSketch, shape: Shape }
pub data PartsSketch { year: Small, month: Month, day: DayOfMonth }
pub type Month = Int where 0 <= it <= 13
pub type DayOfMonth = Int where 0 <= it <= 31
pub type Shape = one_date | whole_month | within_a_month | within_a_year | any_range

pub fn DateSketch.typed(self) -> TypedDate {
  start = Parts { year: 1893 + @start.year, month: @start.month, day: @start.day }
  end = Parts { year: 1893 + @end.year, month: @end.month, day: @end.day }
  match @shape {
    :one_date => TypedDate { start }
    :whole_month => TypedDate { start: Parts { ..start, day: 0 } }
    :within_a_month => TypedDate { start, end: Parts { ..start, day: end.day } }
    :within_a_year => TypedDate { start, end: Parts { ..end, year: start.year } }
    :any_range => TypedDate { start, end }
  }
}
