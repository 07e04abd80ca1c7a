// Notices a collector who began numbering again, say each year. Their records then look out of
// order by the hundred, through no slip of the typist's. All of that is decided here: whether to
// guess, the guess itself, and whether to hint at a restart that it may have missed.
part proofs/restarts

import ./catalog { Record }
import ./conflicts { Entry }
import ./dates { Day, Span }
import ./speeds { Speeds }
import ./verdicts { Judgment, is_fair }

// This many stops with wrong numbers may be plain slips, however they're arranged.
const few_stops = 10

// More of one collector's records than this may be the work of a restart that the guess missed.
const few_records = 10

// Nobody collects for longer than this before or after the middle of their records.
const half_career_days = 60 * 365

// `examples` has the records that show it. `by_travel` judges all of the collector's entries again,
// without their numbers.
pub data Restart { examples: List<Size>, by_travel: Judgment }

// Takes the judgment on one collector's entries, with their numbers.
pub fn guess(speeds: Speeds, records: [Record], judgment: Judgment) -> Restart? {
  // Nothing but the numbers is ignored.
  claim if result is some(restart) {
    restart.by_travel == verdicts.judge(speeds, without_numbers(judgment.entries))
  }

  // If all of the numbers have a series, they're checked, however many are wrong.
  claim result is none or any entry in judgment.entries {
    entry.number is not none and records.get(entry.record) is some(record) and not record.has_series
  }

  // A sound journey isn't taken for a restart, and nor is one with a single record blamed.
  claim every slip: Entry {
    if trusts_all_but(judgment, slip) { result is none }
  }

  if not lacks_a_series(records, judgment.entries) { return none }

  // Most collectors have too few blamed records for their stops to be worth counting.
  if judgment.entries.size - judgment.trusted.size <= few_stops { return none }
  career = try career_of(judgment.trusted)

  // Slips are few and scattered. A restart gives one long run, or many short ones.
  run = longest_blamed_run(judgment, career)
  if count_stops(run) <= few_stops and not has_many_blamed(judgment, career) { return none }

  // It also has to be the numbers that get them blamed, and not their travel.
  by_travel = verdicts.judge(speeds, without_numbers(judgment.entries))
  cleared = career.stops_in(by_travel.trusted) - career.stops_in(judgment.trusted)
  proof one_slip_clears_one_stop(speeds, judgment, by_travel, career)
  if cleared <= few_stops { return none }
  Restart { examples: run.map(entry => entry.record), by_travel }
}

// Whether findings that the guess took for slips could come from a restart after all. `counted` is
// how many of the collector's records the summary counts as probably wrong or in doubt.
pub fn is_hint_due(
  records: [Record],
  entries: [Entry],
  counted: Int,
  has_reason_about_numbers: Bool,
) -> Bool {
  counted > few_records and has_reason_about_numbers and lacks_a_series(records, entries)
}

// Only then could the numbers have restarted without the catalog saying so.
fn lacks_a_series(records: [Record], entries: [Entry]) -> Bool {
  entries.any(entry => entry.number is not none and not records[entry.record].has_series)
}

// More than a few of the stops are blamed, and over a quarter of them.
fn has_many_blamed(judgment: Judgment, career: Career) -> Bool {
  stops = career.stops_in(judgment.entries)
  blamed = stops - career.stops_in(judgment.trusted)
  blamed > few_stops and blamed * 4 > stops
}

fn without_numbers(entries: [Entry]) -> List<Entry> {
  entries.map(entry => Entry { ..entry, number: none })
}

pub spec fn trusts_all_but(judgment: Judgment, slip: Entry) -> Bool {
  every entry in judgment.entries { entry == slip or judgment.trusted.has(entry) }
}

// The days on which the collector could have been at work. Dates beyond them, such as those in the
// wrong century, gather in a run of their own, but are no sign of a restart.
data Career { first: Int, last: Int }

fn career_of(trusted: [Entry]) -> Career? {
  starts = trusted.map(entry => entry.days.first).sorted()
  middle = try starts.get(starts.size / 2)
  Career { first: middle - half_career_days, last: middle + half_career_days }
}

fn Career.has(self, entry: Entry) -> Bool { @first <= entry.days.first <= @last }

fn Career.stops_in(self, entries: [Entry]) -> Int { count_stops(during(self, entries)) }

fn during(career: Career, entries: [Entry]) -> List<Entry> {
  claim every entry in result { entries.has(entry) and career.has(entry) }
  claim every entry in entries {
    if career.has(entry) { result.has(entry) }
  }

  entries.filter(entry => career.has(entry))
}

// The blamed entries are taken in order of date, and a numbered one that fits breaks their run.
fn longest_blamed_run(judgment: Judgment, career: Career) -> List<Entry> {
  var blamed = List<Entry>(), fitting = List<Span>()
  for at, entry in judgment.entries {
    if not career.has(entry) { continue }
    match judgment.verdicts[at] {
      :blamed(_) => blamed.push(entry)
      :fits(_) => if entry.number is not none { fitting.push(entry.days) }
      :in_doubt(_) => {}
    }
  }

  blamed.sort_by(entry => (entry.days.first, entry.days.last))
  exact = fitting.filter(days => days.size() == 1).map(days => days.first).sorted()
  partial = fitting.filter(days => days.size() > 1)
  runs = cut_at_days(blamed, exact).flat_map(stretch => unparted_runs(stretch, partial))
  runs.max_by(run => count_stops(run)) else []
}

// An exact date parts all that begin before it from all that begin on it or later, so the order of
// the catalog's rows has no effect.
fn cut_at_days(blamed: [Entry], days: [Day]) -> List<List<Entry>> {
  blamed.group_by(entry => days.partition_point(day => day <= entry.days.first)).values()
}

// A partial date may belong outside a run, so it only parts two entries that it lies wholly
// between. A vague entry may be parted from neither of them, and so be in both of their runs.
fn unparted_runs(blamed: [Entry], partial: [Span]) -> List<List<Entry>> {
  var runs = List<List<Entry>>(), run = List<Entry>()
  for next in blamed {
    if last_parted(run, partial, next) is some(at) {
      runs.push(run)
      run.remove_range(0, at + 1)
    }

    run.push(next)
  }

  runs + [run]
}

// The last in the run that has one of the partial dates wholly between it and `next`.
fn last_parted(run: [Entry], partial: [Span], next: Entry) -> Size? {
  latest = try partial.filter(days => days.last < next.days.first).max_by(days => days.first)
  run.find_last_where(earlier => earlier.days.last < latest.first)
}

fn count_stops(entries: [Entry]) -> Int { Set.of(entries.map(entry => entry.stop())).size }
