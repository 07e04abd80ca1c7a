// Tries each slip on a record, and keeps those that would make it fit its collector's others.
import ./catalog { Label, Record }
import ./conflicts { Entry, is_numbered_before, km_between, ruled_out_days }
import ./dates { Day, Span }
import ./evidence { examine, fits_on }
import ./slips { Candidate }
import ./speeds { Speeds }

// Almost any date fits while the collector is unheard of, and any number fits after the last one.
// So a new one is only borne out by field numbers on both sides, or by a neighbor this close.
const near_days = 31
const near_km = 500
const near_numbers = 10

// A date this far beyond all of the collector's others only fits by leaving them behind.
const beyond_days = 183

// A longer range fits more easily, so a slip may only add so much to one. If the typed range can't
// be used, there's a limit on the whole of the corrected one.
const most_added_days = 31
const most_repaired_days = 183

// What a correction has to fit. `settled` has a day for each partial date that the witnesses
// leave possible.
pub data Context { witnesses: List<Entry>, settled: List<(Entry, Day)> }

// The record as corrected, a day that it could then be from, and its neighbors on that day.
pub data Correction { candidate: Candidate, entry: Entry, day: Day, before: Entry?, after: Entry? }

// The record, with the label that's suggested, has a day that none of the witnesses rules out.
pub spec fn is_sound(
  speeds: Speeds,
  witnesses: [Entry],
  record: Record,
  correction: Correction,
) -> Bool {
  record.entry_with(correction.candidate.label) == correction.entry
    and fits_on(speeds, witnesses, correction.entry, correction.day)
}

// A range never gains more than 31 days, and one that couldn't be used gets at most 183 in all.
spec fn keeps_range_short(typed: Label, corrected: Span) -> Bool {
  some(date) = typed.date else return true
  if date.end is none { return true }
  match date.days() {
    some(days) => corrected.last - corrected.first <= days.last - days.first + 31
    none => corrected.last < corrected.first + 183
  }
}

// A side shows a witness that could stand there. It's only empty if none could, other than the one
// that's shown on the other side.
spec fn overlooks_nobody(witnesses: [Entry], correction: Correction) -> Bool {
  Correction { entry, day, before, after, .. } = correction
  (if before is some(side) { witnesses.has(side) and could_precede(side, entry, day) })
    and (if after is some(side) { witnesses.has(side) and could_follow(side, entry, day) })
    and every other in witnesses {
      if other.record != entry.record and before != other and after != other {
        (before is not none or not could_precede(other, entry, day))
          and (after is not none or not could_follow(other, entry, day))
      }
    }
}

spec fn could_precede(other: Entry, entry: Entry, day: Day) -> Bool {
  other.days.first <= day and not is_numbered_before(entry, other)
}

spec fn could_follow(other: Entry, entry: Entry, day: Day) -> Bool {
  other.days.last >= day and not is_numbered_before(other, entry)
}

// The likeliest comes first.
pub fn find(speeds: Speeds, context: Context, record: Record) -> List<Correction> {
  claim every correction in result { is_sound(speeds, context.witnesses, record, correction) }
  claim every correction in result { keeps_range_short(record.label, correction.entry.days) }
  claim every correction in result { overlooks_nobody(context.witnesses, correction) }

  var found = List<Correction>()
  for candidate in slips.candidates(record.label) {
    invariant every correction in found { is_sound(speeds, context.witnesses, record, correction) }
    invariant every correction in found { keeps_range_short(record.label, correction.entry.days) }
    invariant every correction in found { overlooks_nobody(context.witnesses, correction) }

    if try_candidate(speeds, context, record, candidate) is some(correction) {
      found.push(correction)
    }
  }

  ranked(found, record.label)
}

fn ranked(found: [Correction], typed: Label) -> List<Correction> {
  claim every correction in result { found.has(correction) }

  found.sorted_by(correction => {
    days = if typed.range() is none { 0 } else { correction.entry.days.size() }
    (not correction.is_borne_out(), days, correction.mean_km())
  })
}

fn try_candidate(
  speeds: Speeds,
  context: Context,
  record: Record,
  candidate: Candidate,
) -> Correction? {
  claim if result is some(correction) { is_sound(speeds, context.witnesses, record, correction) }

  // A value that can't be used would fit only because it says nothing.
  if not candidate.label.is_usable(candidate.field) { return none }
  entry = try record.entry_with(candidate.label)
  if is_stretched(record.label, entry.days) { return none }
  :possible(day) = examine(speeds, context.witnesses, entry) else return none
  if crowds_out_another(speeds, context, entry) { return none }
  (before, after) = neighbors(context.witnesses, entry, day)
  correction = Correction { candidate, entry, day, before, after }
  if correction.is_stranded() { none } else { correction }
}

fn is_stretched(typed: Label, corrected: Span) -> Bool {
  range = typed.range() else return false
  days = range.days() else return corrected.size() > most_repaired_days
  corrected.size() > days.size() + most_added_days
}

// The corrected record might rule out the last days that a partial date had left.
fn crowds_out_another(speeds: Speeds, context: Context, entry: Entry) -> Bool {
  context.settled.any(((other, day)) => {
    ruled_out_days(speeds, entry, other) is some(days)
      and days.has(day)
      and examine(speeds, (copy context.witnesses) + [entry], other) is :impossible(_)
  })
}

// A partial date that includes `day` could stand on either side. The choice goes by the far end of
// each date, so that an exact one is preferred to a vague one.
fn neighbors(witnesses: [Entry], entry: Entry, day: Day) -> (Entry?, Entry?) {
  others = witnesses.filter(other => other.record != entry.record)
  before: Entry? = others
    .filter(other => other.days.first <= day and not is_numbered_before(entry, other))
    .max_by(other => (other.days.first, other.number?.value else 0))
  after: Entry? = others
    .filter(
      other => other.days.last >= day and not is_numbered_before(other, entry) and before != other
    )
    .min_by(other => (other.days.last, other.number?.value else 0))
  (before, after)
}

fn Correction.sides(self) -> List<Entry> { [@before, @after].filter_map(side => side) }

pub fn Correction.is_borne_out(self) -> Bool {
  match @candidate.field {
    :place => true  // It's tested by the very records that caught the old one.
    :date => @is_between_numbers() or @sides().any(side => is_near(side, @entry))
    :number => @is_between_numbers() or @sides().any(side => is_near_in_number(side, @entry))
  }
}

fn Correction.is_between_numbers(self) -> Bool {
  (some(before), some(after)) = (@before, @after) else return false
  is_numbered_before(before, @entry) and is_numbered_before(@entry, after)
}

fn is_near(a: Entry, b: Entry) -> Bool {
  a.days.days_from(b.days) <= near_days and km_between(a, b) <= near_km
}

fn is_near_in_number(a: Entry, b: Entry) -> Bool {
  (some(x), some(y)) = (a.number, b.number) else return false
  x.series == y.series and (x.value - y.value).abs() <= near_numbers
}

fn Correction.is_stranded(self) -> Bool {
  sides = @sides()
  @candidate.field == :date
    and sides.size < 2
    and sides.all(side => side.days.days_from(@entry.days) > beyond_days)
}

fn Correction.mean_km(self) -> Int {
  sides = @sides()
  if sides.is_empty() { 0 } else { sides.sum(side => km_between(side, @entry)) / sides.size }
}
