// Which days of one record are ruled out by another record of the same collector.
import ./dates { Day, Span }
import ./places { Km, Place, farthest_km }
import ./speeds { Speeds, in_reach }

// What a record says about its collector's movements. `record` is its position in the catalog.
pub data Entry { record: Size, days: Span, place: Place?, number: Number? }

// A field number. Its sequence stands for its prefix and its cell in the series column together,
// and only numbers in one sequence are compared.
pub data Number { sequence: Int, value: Int }

// Specimens with one date and place are one stop on the journey. They're often typed once and
// copied down, so they count as a single witness.
pub data Stop { days: Span, place: Place? }

pub fn Entry.stop(self) -> Stop { Stop { days: @days, place: @place } }

// Whether a's field number was given out before b's. Equal numbers say nothing about the order.
pub fn is_numbered_before(a: Entry, b: Entry) -> Bool {
  a.number is some(mine)
    and b.number is some(theirs)
    and mine.sequence == theirs.sequence
    and mine.value < theirs.value
}

// A record with no place could be anywhere, so it may be right beside the other.
pub fn km_between(a: Entry, b: Entry) -> Km {
  claim result == km_apart(a, b)

  if a.place is some(here) and b.place is some(there) { places.distance(here, there) } else { 0 }
}

spec fn km_apart(a: Entry, b: Entry) -> Km {
  if a.place is some(here) and b.place is some(there) { places.arc_km(here, there) } else { 0 }
}

// The rule itself: on these two days, the numbers run forward and the journey can be made.
pub spec fn can_both_be_right(speeds: Speeds, a: Entry, a_day: Day, b: Entry, b_day: Day) -> Bool {
  if a_day <= b_day {
    in_reach(speeds, km_apart(a, b), a_day, b_day)
      and (a_day == b_day or not is_numbered_before(b, a))
  } else {
    in_reach(speeds, km_apart(a, b), b_day, a_day) and not is_numbered_before(a, b)
  }
}

// `subject` can't be from `day`, whichever of its own days `other` is from.
pub spec fn rules_out(speeds: Speeds, other: Entry, subject: Entry, day: Day) -> Bool {
  every other_day in other.days.first..=other.days.last {
    not can_both_be_right(speeds, subject, day, other, other_day)
  }
}

pub proof fn agrees_with_itself(speeds: Speeds, entry: Entry) {
  claim every day in entry.days.first..=entry.days.last { not rules_out(speeds, entry, entry, day) }
}

// The subject's days that are too late for it to come first and too early for it to come second.
pub fn ruled_out_days(speeds: Speeds, other: Entry, subject: Entry) -> Span? {
  claim if result is some(span) { subject.days.has(span.first) and subject.days.has(span.last) }
  claim every day in subject.days.first..=subject.days.last {
    (result is some(span) and span.has(day)) == rules_out(speeds, other, subject, day)
  }

  may_lead = not is_numbered_before(other, subject)
  may_follow = not is_numbered_before(subject, other)

  // Most pairs are so far apart in time that their distance doesn't matter.
  if may_lead and speeds.surely_allows(farthest_km, subject.days.last, other.days.last) {
    return none
  }

  if may_follow and speeds.surely_allows(farthest_km, other.days.first, subject.days.first) {
    return none
  }

  km = km_between(subject, other)
  first: Int = if may_lead {
    first_too_late(speeds, km, subject.days, other.days.last)
  } else {
    subject.days.first
  }

  last: Int = if may_follow {
    last_too_early(speeds, km, subject.days, other.days.first)
  } else {
    subject.days.last
  }

  if first <= last { Span { first, last } } else { none }
}

// The first of `days` that's too late to set out and arrive by `deadline`, or the day after them.
fn first_too_late(speeds: Speeds, km: Km, days: Span, deadline: Day) -> Int {
  claim days.first <= result <= days.last + 1
  claim every day in days.first..=days.last {
    in_reach(speeds, km, day, deadline) == (day < result)
  }

  var low: Int = days.first, high: Int = days.last + 1
  while low < high {
    // The days before `low` are early enough.
    invariant every day in days.first..low { in_reach(speeds, km, day, deadline) }

    // Those from `high` on are too late.
    invariant every day in high..=days.last { not in_reach(speeds, km, day, deadline) }

    middle = low + (high - low) / 2
    if speeds.allows(km, middle, deadline) { low = middle + 1 } else { high = middle }
  }

  low
}

// The last of `days` that's too early to arrive after leaving on `start`, or the day before them.
fn last_too_early(speeds: Speeds, km: Km, days: Span, start: Day) -> Int {
  claim days.first - 1 <= result <= days.last
  claim every day in days.first..=days.last { in_reach(speeds, km, start, day) == (day > result) }

  var low: Int = days.first, high: Int = days.last + 1
  while low < high {
    // The days before `low` are too early.
    invariant every day in days.first..low { not in_reach(speeds, km, start, day) }

    // Those from `high` on are late enough.
    invariant every day in high..=days.last { in_reach(speeds, km, start, day) }

    middle = low + (high - low) / 2
    if speeds.allows(km, start, middle) { high = middle } else { low = middle + 1 }
  }

  low - 1
}
