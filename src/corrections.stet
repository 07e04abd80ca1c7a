// Tries each slip on a record, and keeps those that would make it fit its collector's others.
import ./catalog { Label, Record }
import ./conflicts { Entry, is_numbered_before, km_between, ruled_out_days, rules_out }
import ./coverage { has_covered_day, is_narrowed, narrow }
import ./dates { Day, Span }
import ./evidence { examine, fits_on, fits_on_both_ends, has_a_day }
import ./periods { Period }
import ./slips { Candidate, changes_one_field }
import ./speeds { Speeds }

// Almost any date fits while the collector is unheard of, and any number fits after the last one.
// So a new one is only borne out by field numbers on both sides, or by a neighbor this close.
const near_days = 31
const near_km = 500
const near_numbers = 10

// A date this far beyond all of the collector's others only fits by leaving them behind.
const beyond_days = 183

// A longer range fits more easily, so a slip may only add so much to one. If the typed range can't
// be used, there's a limit on the whole of the corrected one.
const most_added_days = 31
const most_repaired_days = 183

// What a correction has to fit. It mustn't take the last days of any of the partial dates.
pub data Context { witnesses: List<Entry>, partial_dates: List<PartialDate> }

// A witness whose partial date is still possible. No witness rules out either end of `free_days`.
pub data PartialDate { entry: Entry, free_days: Span }

// The list has just the witnesses whose dates are partial and still possible.
pub spec fn lists_partial_dates(speeds: Speeds, witnesses: [Entry], listed: [PartialDate]) -> Bool {
  opaque
  (every partial in listed {
    witnesses.has(partial.entry)
      and is_partial(partial.entry)
      and fits_on_both_ends(speeds, witnesses, partial.entry, partial.free_days)
  })
    and every other in witnesses {
      if is_partial(other) and has_a_day(speeds, witnesses, other) {
        any partial in listed { partial.entry == other }
      }
    }
}

spec fn is_complete(speeds: Speeds, context: Context) -> Bool {
  lists_partial_dates(speeds, context.witnesses, context.partial_dates)
}

pub spec fn is_partial(entry: Entry) -> Bool { entry.days.first < entry.days.last }

// The record as corrected and narrowed to its covered days, a day that it could then be from, and
// its neighbors on that day.
pub data Correction { candidate: Candidate, entry: Entry, day: Day, before: Entry?, after: Entry? }

// The record, with the label that's suggested, has a covered day. From the first of those to the
// last, it has a day that none of the witnesses rules out.
pub spec fn is_sound(
  speeds: Speeds,
  periods: [Period],
  witnesses: [Entry],
  record: Record,
  correction: Correction,
) -> Bool {
  record.entry_with(correction.candidate.label) is some(written)
    and has_covered_day(periods, written)
    and is_narrowed(periods, written, correction.entry)
    and fits_on(speeds, witnesses, correction.entry, correction.day)
}

// A range never gains more than 31 days, and one that couldn't be used gets at most 183 in all.
// That goes by the days as they're written.
spec fn keeps_range_short(typed: Label, label: Label) -> Bool {
  some(corrected) = label.date?.days() else return false
  some(date) = typed.date else return true
  if date.end is none { return true }
  match date.days() {
    some(days) => corrected.last - corrected.first <= days.last - days.first + 31
    none => corrected.last < corrected.first + 183
  }
}

// A side shows a witness that could stand there. It's only empty if none could, other than the one
// that's shown on the other side.
spec fn overlooks_nobody(witnesses: [Entry], correction: Correction) -> Bool {
  Correction { entry, day, before, after, .. } = correction
  (if before is some(side) { witnesses.has(side) and could_precede(side, entry, day) })
    and (if after is some(side) { witnesses.has(side) and could_follow(side, entry, day) })
    and every other in witnesses {
      if other.record != entry.record and before != other and after != other {
        (before is not none or not could_precede(other, entry, day))
          and (after is not none or not could_follow(other, entry, day))
      }
    }
}

spec fn could_precede(other: Entry, entry: Entry, day: Day) -> Bool {
  other.days.first <= day and not is_numbered_before(entry, other)
}

spec fn could_follow(other: Entry, entry: Entry, day: Day) -> Bool {
  other.days.last >= day and not is_numbered_before(other, entry)
}

// The corrected entry rules out all of the days that the witnesses had left to `other`.
spec fn crowds_out(speeds: Speeds, witnesses: [Entry], entry: Entry, other: Entry) -> Bool {
  has_a_day(speeds, witnesses, other) and every day in other.days.first..=other.days.last {
    if fits_on(speeds, witnesses, other, day) { rules_out(speeds, entry, other, day) }
  }
}

spec fn spares_partial_dates(speeds: Speeds, witnesses: [Entry], entry: Entry) -> Bool {
  opaque
  every other in witnesses {
    not (is_partial(other) and crowds_out(speeds, witnesses, entry, other))
  }
}

// All that's promised of one correction.
pub spec fn is_good(
  speeds: Speeds,
  periods: [Period],
  witnesses: [Entry],
  record: Record,
  correction: Correction,
) -> Bool {
  opaque
  is_sound(speeds, periods, witnesses, record, correction)
    and changes_one_field(record.label, correction.candidate)
    and keeps_range_short(record.label, correction.candidate.label)
    and overlooks_nobody(witnesses, correction)
    and spares_partial_dates(speeds, witnesses, correction.entry)
}

// Nothing speaks against the candidate. A date at either end of the collector's records is left
// out of this, since whether it's suggested depends on how far off its neighbor is. That doesn't
// matter for a record with no covered day.
spec fn must_be_suggested(
  speeds: Speeds,
  periods: [Period],
  witnesses: [Entry],
  record: Record,
  candidate: Candidate,
) -> Bool {
  opaque
  some(written) = record.entry_with(candidate.label) else return false
  candidate.label.is_usable(candidate.field)
    and keeps_range_short(record.label, candidate.label)
    and has_covered_day(periods, written)
    and every entry: Entry {
      if is_narrowed(periods, written, entry) {
        has_a_day(speeds, witnesses, entry)
          and spares_partial_dates(speeds, witnesses, entry)
          and (candidate.field != :date
            or has_records_around(witnesses, entry)
            or lacks_a_covered_day(periods, record))
      }
    }
}

spec fn lacks_a_covered_day(periods: [Period], record: Record) -> Bool {
  record.entry() is some(own) and not has_covered_day(periods, own)
}

spec fn has_records_around(witnesses: [Entry], entry: Entry) -> Bool {
  (any other in witnesses {
    other.record != entry.record and other.days.last < entry.days.first
  })
    and any other in witnesses {
      other.record != entry.record and other.days.first > entry.days.last
    }
}

// Of the slips that are tried, each one that has to be suggested is.
pub spec fn misses_no_slip(
  speeds: Speeds,
  periods: [Period],
  witnesses: [Entry],
  record: Record,
  found: [Correction],
) -> Bool {
  opaque
  if slips.candidates(record.label) returns tried {
    every candidate in tried {
      if must_be_suggested(speeds, periods, witnesses, record, candidate) {
        any correction in found { correction.candidate == candidate }
      }
    }
  }
}

// The likeliest comes first. If the record has no covered day, the periods speak for a corrected
// date, however far it is from the collector's other records.
pub fn find(
  speeds: Speeds,
  periods: [Period],
  context: Context,
  record: Record,
  is_uncovered: Bool,
) -> List<Correction> {
  proved require is_uncovered == lacks_a_covered_day(periods, record)
  claim every correction in result {
    is_sound(speeds, periods, context.witnesses, record, correction)
  }

  claim every correction in result { changes_one_field(record.label, correction.candidate) }
  claim every correction in result { keeps_range_short(record.label, correction.candidate.label) }
  claim every correction in result { overlooks_nobody(context.witnesses, correction) }
  claim if is_complete(speeds, context) {
    every correction in result {
      spares_partial_dates(speeds, context.witnesses, correction.entry)
    }
  }

  claim if is_complete(speeds, context) {
    misses_no_slip(speeds, periods, context.witnesses, record, result)
  }

  var found = List<Correction>()
  tried = slips.candidates(record.label)
  for done, candidate in tried {
    // Without this and the next, the proof takes a long search.
    invariant every correction in found {
      is_sound(speeds, periods, context.witnesses, record, correction)
    }

    // Each correction so far keeps to the limits on a range.
    invariant every correction in found {
      keeps_range_short(record.label, correction.candidate.label)
    }

    invariant if is_complete(speeds, context) {
      every correction in found {
        spares_partial_dates(speeds, context.witnesses, correction.entry)
      }
    }

    invariant every earlier in tried[..done] {
      if is_complete(speeds, context)
          and must_be_suggested(speeds, periods, context.witnesses, record, earlier) {
        any correction in found { correction.candidate == earlier }
      }
    }

    correction = try_candidate(speeds, periods, context, record, candidate) else continue
    if is_uncovered or not correction.is_stranded() { found.push(correction) }
  }

  ranked(found, record.label)
}

// The corrections for just the record's cells that can't be used. The likeliest comes first.
pub fn find_repairs(
  speeds: Speeds,
  periods: [Period],
  context: Context,
  record: Record,
) -> List<Correction> {
  claim if is_complete(speeds, context) {
    every correction in result {
      is_good(speeds, periods, context.witnesses, record, correction)
    }
  }

  found = slips.candidates(record.label)
    .filter(candidate => record.flaw(candidate.field) is not none)
    .filter_map(candidate => try_candidate(speeds, periods, context, record, candidate))
    .filter(correction => not correction.is_stranded())
  ranked(found, record.label)
}

fn ranked(found: [Correction], typed: Label) -> List<Correction> {
  claim every correction in result { found.has(correction) }
  claim every correction in found { result.has(correction) }

  found.sorted_by(correction => {
    days = if typed.range() is none { 0 } else { correction.written_days().size() }
    (not correction.is_borne_out(), days, correction.mean_km())
  })
}

fn try_candidate(
  speeds: Speeds,
  periods: [Period],
  context: Context,
  record: Record,
  candidate: Candidate,
) -> Correction? {
  claim if result is some(correction) {
    is_sound(speeds, periods, context.witnesses, record, correction)
  }

  claim if result is some(correction) {
    correction.candidate == candidate
      and keeps_range_short(record.label, correction.candidate.label)
      and overlooks_nobody(context.witnesses, correction)
  }

  claim if is_complete(speeds, context) and result is some(correction) {
    spares_partial_dates(speeds, context.witnesses, correction.entry)
  }

  claim if is_complete(speeds, context)
      and must_be_suggested(speeds, periods, context.witnesses, record, candidate) {
    result is some(correction)
      and (not correction.is_stranded() or lacks_a_covered_day(periods, record))
  }

  // A value that can't be used would fit only because it says nothing.
  if not candidate.label.is_usable(candidate.field) { return none }
  written = try record.entry_with(candidate.label)
  if is_stretched(record.label, written.days) { return none }
  entry = try narrow(periods, written)
  :possible(leeway) = examine(speeds, context.witnesses, entry) else return none
  day = leeway.days.first
  if crowds_out_another(speeds, context, entry) { return none }
  (before, after) = neighbors(context.witnesses, entry, day)

  // The entry fits, so no number keeps a wholly earlier or later record from being its neighbor.
  prove if has_records_around(context.witnesses, entry) {
    before is not none and after is not none
  } by {
    // An earlier record with a higher number would have ruled out the day.
    prove every other in context.witnesses {
      if other.days.last < entry.days.first { could_precede(other, entry, day) }
    }

    // So would a later one with a lower number.
    prove every other in context.witnesses {
      if other.days.first > entry.days.last { could_follow(other, entry, day) }
    }
  }

  Correction { candidate, entry, day, before, after }
}

fn is_stretched(typed: Label, corrected: Span) -> Bool {
  range = typed.range() else return false
  days = range.days() else return corrected.size() > most_repaired_days
  corrected.size() > days.size() + most_added_days
}

// The corrected record might rule out the last days that a partial date had left.
fn crowds_out_another(speeds: Speeds, context: Context, entry: Entry) -> Bool {
  claim if is_complete(speeds, context) {
    result != spares_partial_dates(speeds, context.witnesses, entry)
  }

  context.partial_dates.any(partial => {
    takes_last_days(speeds, context.witnesses, entry, partial.entry, partial.free_days)
  })
}

// There's only a need to search if the entry rules out both ends of `free`, which were known to be
// possible. Then it rules out all that's between them too, so the search is seldom in vain.
fn takes_last_days(
  speeds: Speeds,
  witnesses: [Entry],
  entry: Entry,
  other: Entry,
  free: Span,
) -> Bool {
  claim if fits_on_both_ends(speeds, witnesses, other, free) {
    result == crowds_out(speeds, witnesses, entry, other)
  }

  lost = ruled_out_days(speeds, entry, other) else return false
  if not (lost.has(free.first) and lost.has(free.last)) { return false }
  all = (copy witnesses) + [entry]
  examine(speeds, all, other) is :impossible(_)
}

// A partial date that includes `day` could stand on either side. The choice goes by the far end of
// each date, so that an exact one is preferred to a vague one.
fn neighbors(witnesses: [Entry], entry: Entry, day: Day) -> (Entry?, Entry?) {
  others = witnesses.filter(other => other.record != entry.record)
  before: Entry? = others
    .filter(other => other.days.first <= day and not is_numbered_before(entry, other))
    .max_by(other => (other.days.first, other.number?.value else 0))
  after: Entry? = others
    .filter(
      other => other.days.last >= day and not is_numbered_before(other, entry) and before != other
    )
    .min_by(other => (other.days.last, other.number?.value else 0))
  (before, after)
}

fn Correction.written_days(self) -> Span {
  @candidate.label.date?.days() else panic("a correction has a usable date")
}

fn Correction.sides(self) -> List<Entry> { [@before, @after].filter_map(side => side) }

pub fn Correction.is_borne_out(self) -> Bool {
  match @candidate.field {
    :place => true  // It's tested by the very records that caught the old one.
    :date => @is_between_numbers() or @sides().any(side => is_near(side, @entry))
    :number => @is_between_numbers() or @sides().any(side => is_near_in_number(side, @entry))
  }
}

fn Correction.is_between_numbers(self) -> Bool {
  (some(before), some(after)) = (@before, @after) else return false
  is_numbered_before(before, @entry) and is_numbered_before(@entry, after)
}

fn is_near(a: Entry, b: Entry) -> Bool {
  a.days.days_from(b.days) <= near_days and km_between(a, b) <= near_km
}

fn is_near_in_number(a: Entry, b: Entry) -> Bool {
  (some(x), some(y)) = (a.number, b.number) else return false
  x.sequence == y.sequence and (x.value - y.value).abs() <= near_numbers
}

fn Correction.is_stranded(self) -> Bool {
  sides = @sides()
  @candidate.field == :date
    and sides.size < 2
    and sides.all(side => side.days.days_from(@entry.days) > beyond_days)
}

fn Correction.mean_km(self) -> Int {
  sides = @sides()
  if sides.is_empty() { 0 } else { sides.sum(side => km_between(side, @entry)) / sides.size }
}
