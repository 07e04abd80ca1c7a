// Which of a record's days its collector's periods cover.
import ./conflicts { Entry }
import ./dates { Day, Span }
import ./periods { Area, Period }
import ./places { Km, Place }

// The rule itself: a period includes the day, and if any that do have an area, a record with a
// place is in one of those.
pub spec fn is_covered(periods: [Period], place: Place?, day: Int) -> Bool {
  (any period in periods { period.days.has(day) }) and match place {
    none => true
    some(here) => {
      (every period in periods { period.area is none or not period.days.has(day) })
        or any period in periods {
          period.days.has(day)
            and period.area is some(area)
            and places.arc_km(here, area.point) <= area.within_km
        }
    }
  }
}

// A collector with no periods could have been at work on any day.
pub spec fn has_covered_day(periods: [Period], entry: Entry) -> Bool {
  opaque
  periods.is_empty()
    or any day in entry.days.first..=entry.days.last { is_covered(periods, entry.place, day) }
}

// `narrowed` is the typed entry, but runs from its first covered day to its last.
pub spec fn is_narrowed(periods: [Period], typed: Entry, narrowed: Entry) -> Bool {
  opaque
  if periods.is_empty() { return narrowed == typed }
  Span { first, last } = narrowed.days
  narrowed == Entry { ..typed, days: narrowed.days }
    and typed.days.has(first)
    and typed.days.has(last)
    and is_covered(periods, typed.place, first)
    and is_covered(periods, typed.place, last)
    and every day in typed.days.first..=typed.days.last {
      if is_covered(periods, typed.place, day) { first <= day <= last }
    }
}

// The entry as it's compared with others, or none if it has no covered day.
pub fn narrow(periods: [Period], entry: Entry) -> Entry? {
  claim (result is not none) == has_covered_day(periods, entry)
  claim if result is some(narrowed) { is_narrowed(periods, entry, narrowed) }

  if periods.is_empty() { return entry }

  Entry { ..entry, days: try covered_span(rulings_on(periods, entry)) }
}

// What one period says about a record, on the days that they share.
data Ruling { days: Span, kind: Kind }
type Kind = no_area | in_area | out_of_area

spec fn has_ruling(rulings: [Ruling], kind: Kind, day: Int) -> Bool {
  any ruling in rulings { ruling.kind == kind and ruling.days.has(day) }
}

spec fn is_allowed(rulings: [Ruling], day: Int) -> Bool {
  opaque
  has_ruling(rulings, :in_area, day)
    or (has_ruling(rulings, :no_area, day) and not has_ruling(rulings, :out_of_area, day))
}

fn rulings_on(periods: [Period], entry: Entry) -> List<Ruling> {
  claim every day: Int {
    is_allowed(result, day) == (entry.days.has(day) and is_covered(periods, entry.place, day))
  }

  periods.filter_map(period => ruling_on(period, entry))
}

fn ruling_on(period: Period, entry: Entry) -> Ruling? {
  first = max(period.days.first, entry.days.first)
  last = min(period.days.last, entry.days.last)
  if first > last { return none }
  days = Span { first, last }
  (some(area), some(here)) = (period.area, entry.place) else return Ruling { days, kind: :no_area }
  Ruling { days, kind: if area.km_beyond(here) <= 0 { :in_area } else { :out_of_area } }
}

// From the first day that the rulings allow to the last. An itinerary may have a row for each day
// of a life, and a vague date may touch them all, so this takes just one pass.
fn covered_span(rulings: [Ruling]) -> Span? {
  claim if result is some(span) {
    is_allowed(rulings, span.first) and is_allowed(rulings, span.last)
  }

  claim every day: Int {
    if is_allowed(rulings, day) { result is some(span) and span.has(day) }
  }

  sorted = rulings.sorted_by(ruling => ruling.days.first)

  // For each kind, the last day of any ruling so far
  var no_area = Int.min_value(), in_area = Int.min_value(), out_of_area = Int.min_value()
  var covered: Span? = none
  for at, ruling in sorted {
    invariant is_last_day(sorted[..at], :no_area, no_area)
    invariant is_last_day(sorted[..at], :in_area, in_area)

    // The third kind is kept in the same way.
    invariant is_last_day(sorted[..at], :out_of_area, out_of_area)

    // Both ends of the span so far are allowed.
    invariant if covered is some(span) {
      is_allowed(sorted, span.first) and is_allowed(sorted, span.last)
    }

    invariant every day: Int {
      if is_allowed(sorted, day) and (at == sorted.size or day < sorted[at].days.first) {
        covered is some(span) and span.has(day)
      }
    }

    match ruling.kind {
      :no_area => no_area = max(no_area, ruling.days.last)
      :in_area => in_area = max(in_area, ruling.days.last)
      :out_of_area => out_of_area = max(out_of_area, ruling.days.last)
    }

    // Until the next ruling begins, only those so far have a say.
    first = ruling.days.first
    last = if sorted.get(at + 1) is some(next) { next.days.first - 1 } else { Int.max_value() }
    prove every day in first..=last {
      is_allowed(sorted, day) == (day <= in_area or out_of_area < day <= no_area)
    } by {
      // A ruling of one kind has the day just if that kind's last day isn't before it.
      last_day_decides(sorted, at + 1, :no_area, no_area, day)

      // The same goes for the second kind.
      last_day_decides(sorted, at + 1, :in_area, in_area, day)

      // The prover can find this one by itself, but it's the same step for the third kind.
      last_day_decides(sorted, at + 1, :out_of_area, out_of_area, day)
    }

    covered = widened(covered, first, min(last, in_area))
    covered = widened(covered, max(first, out_of_area + 1), min(last, no_area))
  }

  covered
}

// No ruling of this kind goes past `last`, and one ends on it, unless it's before all days.
spec fn is_last_day(rulings: [Ruling], kind: Kind, last: Int) -> Bool {
  (every ruling in rulings { ruling.kind != kind or ruling.days.last <= last })
    and (last == Int.min_value()
      or any ruling in rulings { ruling.kind == kind and ruling.days.last == last })
}

proof fn last_day_decides(rulings: [Ruling], begun: Int, kind: Kind, last: Int, day: Int) {
  require 0 < begun <= rulings.size, is_last_day(rulings[..begun], kind, last)
  require every at, ruling in rulings { (at < begun) == (ruling.days.first <= day) }
  claim has_ruling(rulings, kind, day) == (day <= last)
}

// The shortest span that also has the days from `first` to `last`, if there are any.
fn widened(span: Span?, first: Int, last: Int) -> Span? {
  if first > last { return span }
  so_far = span else return Span { first, last }
  Span { first: min(so_far.first, first), last: max(so_far.last, last) }
}
