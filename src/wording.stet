// The sentences that explain a finding.
import time
import ./catalog { Record }
import ./conflicts { Entry, is_numbered_before, km_between }
import ./corrections { Correction }
import ./dates { Span }
import ./evidence { Objection }
import ./periods { Period }
import ./places
import ./speeds { Speeds }

const most_names = 5

pub fn name(record: Record) -> Text {
  if record.id.is_empty() { return "line {record.line}" }
  if record.shares_id { "{record.id} (line {record.line})" } else { record.id }
}

pub fn names(records: [Record], positions: [Size], conjunction: Str = "and") -> Text {
  list(positions, conjunction, position => name(records[position]))
}

pub fn lines(numbers: [Size]) -> Text { list(numbers, "and", number => "line {number}") }

// Lists the items as "A, B and C", and cuts a long list short.
fn list(items: [Size], conjunction: Str, name_of: fn(Size) -> Text) -> Text {
  var parts = items.first_items(most_names).map(item => name_of(item))
  if items.size > most_names { parts.push("{(items.size - most_names).with_commas()} more") }

  last = parts.pop() else panic("there's something to name")
  if parts.is_empty() { last } else { "{parts.join(", ")} {conjunction} {last}" }
}

pub data Reason { text: Text, is_about_numbers: Bool }

pub fn reason(speeds: Speeds, records: [Record], subject: Entry, objection: Objection) -> Reason {
  (days, witness) = (objection.days, objection.witness)
  (this, that) = (name(records[subject.record]), name(records[witness.record]))
  opening = if days == subject.days { this } else { "If it's from {days_text(days)}, {this}" }
  must_lead = is_numbered_before(subject, witness)
  must_follow = is_numbered_before(witness, subject)
  if must_lead and days.first > witness.days.last {
    text = "{opening} has a lower field number than {that}, but a later date."
    return Reason { text, is_about_numbers: true }
  }

  if must_follow and days.last < witness.days.first {
    text = "{opening} has a higher field number than {that}, but an earlier date."
    return Reason { text, is_about_numbers: true }
  }

  leading = speeds.reach(days.first, witness.days.last)
  following = speeds.reach(witness.days.first, days.last)
  by_dates = max(leading, following)
  allowed = if must_lead { leading } else if must_follow { following } else { by_dates }
  km = km_between(subject, witness)
  is_about_numbers = km <= by_dates
  cause = if is_about_numbers {
    "their dates and field numbers allow only {allowed.with_commas()}"
  } else {
    "their dates allow only {by_dates.with_commas()}"
  }

  Reason {
    text: "{opening} is {km.with_commas()} km from {that}, but {cause} km.",
    is_about_numbers,
  }
}

// Says why a record has no covered day. Of two periods that it misses by as much, the first is
// named.
pub fn uncovered(periods: [Period], records: [Record], subject: Entry) -> Text {
  this = name(records[subject.record])
  areas = periods
    .filter(period => period.days.days_from(subject.days) == 0)
    .filter_map(period => period.area.map(area => (period.days_text, area)))
  if subject.place is some(here)
      and areas.min_by(((_, area)) => area.km_beyond(here)) is some((period, area)) {
    km = places.distance(here, area.point).with_commas()
    allowed = "the period {period} allows only {area.within_text} km"
    return "{this} is {km} km from {area.point_text}, but {allowed}."
  }

  nearest = periods.min_by(period => period.days.days_from(subject.days))
    else panic("without periods, every day is covered")
  "{this} is outside its collector's periods. The nearest is {nearest.days_text}."
}

pub fn shortened(record: Record, days: Span) -> Text {
  "By the periods, {name(record)} can only be from {days_text(days)}."
}

fn days_text(days: Span) -> Text {
  (first, last) = (time.Date.from_day_number(days.first), time.Date.from_day_number(days.last))
  if first == last { "{first}" } else { "{first} to {last}" }
}

pub fn change(correction: Correction) -> Text {
  candidate = correction.candidate
  "{candidate.field.title} {candidate.text()} ({candidate.slip.description})"
}

// Describes the record on one side of a correction, so that a person can see that it fits.
pub fn neighbor(records: [Record], corrected: Entry, side: Entry?) -> Text {
  entry = side else return "no record"
  record = records[entry.record]
  var text = "{name(record)}, {record.date}"
  if entry.number is not none { text.add(", field number {record.number}") }
  if entry.place is not none and corrected.place is not none {
    text.add(", {km_between(corrected, entry).with_commas()} km away")
  }

  text
}
