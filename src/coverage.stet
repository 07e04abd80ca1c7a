// Which of a record's days its collector's periods cover.
import ./conflicts { Entry }
import ./dates { Day, Span }
import ./periods { Area, Period }
import ./places { Km, Place }

// The rule itself: a period includes the day, and if any that do have an area, a record with a
// place is in one of those.
pub spec fn is_covered(periods: [Period], place: Place?, day: Int) -> Bool {
  (any period in periods { period.days.has(day) }) and match place {
    none => true
    some(here) => {
      (every period in periods { period.area is none or not period.days.has(day) })
        or any period in periods {
          period.days.has(day)
            and period.area is some(area)
            and places.arc_km(here, area.point) <= area.within_km
        }
    }
  }
}

// A collector with no periods could have been at work on any day.
pub spec fn has_covered_day(periods: [Period], entry: Entry) -> Bool {
  opaque
  periods.is_empty()
    or any day in entry.days.first..=entry.days.last { is_covered(periods, entry.place, day) }
}

// `narrowed` is the typed entry, but runs from its first covered day to its last.
pub spec fn is_narrowed(periods: [Period], typed: Entry, narrowed: Entry) -> Bool {
  opaque
  if periods.is_empty() { return narrowed == typed }
  Span { first, last } = narrowed.days
  narrowed == Entry { ..typed, days: narrowed.days }
    and typed.days.has(first)
    and typed.days.has(last)
    and is_covered(periods, typed.place, first)
    and is_covered(periods, typed.place, last)
    and every day in typed.days.first..=typed.days.last {
      if is_covered(periods, typed.place, day) { first <= day <= last }
    }
}

// The entry as it's compared with others, or none if it has no covered day.
pub fn narrow(periods: [Period], entry: Entry) -> Entry? {
  claim (result is not none) == has_covered_day(periods, entry)
  claim if result is some(narrowed) { is_narrowed(periods, entry, narrowed) }

  if periods.is_empty() { return entry }

  // An itinerary may have a row for each day of a life, and few of those touch any one date.
  during = periods.filter(period => period.days.days_from(entry.days) == 0)
  var covered: Span? = none, next: Int = entry.days.first
  while next <= entry.days.last {
    // `covered` runs from the first covered day before `next` to the last.
    invariant if covered is some(span) {
      entry.days.first <= span.first
        and span.last < next <= entry.days.last + 1
        and is_covered(periods, entry.place, span.first)
        and is_covered(periods, entry.place, span.last)
    }

    invariant every day in entry.days.first..next {
      if is_covered(periods, entry.place, day) { covered is some(span) and span.has(day) }
    }

    last = last_alike(during, Span { first: next, last: entry.days.last })

    if covers(during, entry.place, next) {
      covered = Span { first: covered?.first else next, last }
    }

    next = last + 1
  }

  Entry { ..entry, days: try covered }
}

// The last of `days` before any period begins or ends. One look serves for all of the days so far.
fn last_alike(periods: [Period], days: Span) -> Day {
  claim days.has(result)
  claim every period in periods {
    every day in days.first..=result { period.days.has(day) == period.days.has(days.first) }
  }

  var last = days.last
  for period in periods {
    if period.days.first > days.first {
      last = min(last, period.days.first - 1)
    } else if period.days.last >= days.first {
      last = min(last, period.days.last)
    }
  }

  last
}

fn covers(periods: [Period], place: Place?, day: Day) -> Bool {
  claim result == is_covered(periods, place, day)

  if not periods.any(period => period.days.has(day)) { return false }
  here = place else return true
  not periods.any(period => period.days.has(day) and period.area is not none)
    or periods.any(period => {
      period.days.has(day) and period.area is some(area) and area.km_beyond(here) <= 0
    })
}
