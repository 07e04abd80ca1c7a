// Notices a collector who began numbering again, say each year. Their records then look out of
// order by the hundred, through no slip of the typist's.
import ./conflicts { Entry }
import ./dates { Span }
import ./speeds { Speeds }
import ./verdicts { Judgment, is_fair }

// This many stops with wrong numbers may be plain slips, however they're arranged.
const few_stops = 10

// Nobody collects for longer than this before or after the middle of their records.
const half_career_days = 60 * 365

// After a restart, the entries have lost their numbers and were judged by travel, and `restart` has
// the records that show it.
pub data Judged { entries: List<Entry>, judgment: Judgment, restart: List<Size>? }

// Nothing but the number is ever ignored, and only when there's a restart to report.
pub spec fn as_compared(entry: Entry, restart: List<Size>?) -> Entry {
  if restart is none { entry } else { Entry { ..entry, number: none } }
}

pub fn judge(speeds: Speeds, entries: [Entry], may_guess: Bool) -> Judged {
  claim result.entries.size == entries.size
  claim every at, entry in entries { result.entries[at] == as_compared(entry, result.restart) }
  claim result.judgment == verdicts.judge(speeds, result.entries)
  claim is_fair(speeds, result.entries, result.judgment)
  claim may_guess or result.restart is none

  // A sound journey isn't taken for a restart, and nor is one with a single record blamed.
  claim every slip: Entry {
    if trusts_all_but(entries, verdicts.judge(speeds, entries), slip) { result.restart is none }
  }

  judgment = verdicts.judge(speeds, entries)
  if not may_guess { return Judged { entries, judgment, restart: none } }
  career = career_of(judgment.trusted) else return Judged { entries, judgment, restart: none }
  stops = count_stops(during(career, entries))
  kept = during(career, judgment.trusted)
  lost = stops - count_stops(kept)
  run = longest_blamed_run(entries, judgment, career)

  // Slips are few and scattered. A restart gives one long run, or many short ones.
  if count_stops(run) > few_stops or (lost > few_stops and lost * 4 > stops) {
    unnumbered = entries.map(entry => Entry { ..entry, number: none })
    by_travel = verdicts.judge(speeds, unnumbered)
    kept_by_travel = during(career, by_travel.trusted)
    prove every slip: Entry {
      if trusts_all_but(entries, judgment, slip) {
        count_stops(kept_by_travel) <= count_stops(kept) + 1
      }
    } by {
      prove every entry in kept_by_travel {
        any other in entries { entry.stop() == other.stop() and career.has(other) }
      }

      at_most_one_more_stop(kept_by_travel, kept, slip)
    }

    if count_stops(kept_by_travel) - count_stops(kept) > few_stops {
      return Judged {
        entries: unnumbered,
        judgment: by_travel,
        restart: run.map(entry => entry.record),
      }
    }
  }

  Judged { entries, judgment, restart: none }
}

spec fn trusts_all_but(entries: [Entry], judgment: Judgment, slip: Entry) -> Bool {
  every entry in entries { entry == slip or judgment.trusted.has(entry) }
}

// The days on which the collector could have been at work. Dates beyond them, such as those in the
// wrong century, gather in a run of their own, but are no sign of a restart.
data Career { first: Int, last: Int }

fn career_of(trusted: [Entry]) -> Career? {
  starts = trusted.map(entry => entry.days.first).sorted()
  middle = try starts.get(starts.size / 2)
  Career { first: middle - half_career_days, last: middle + half_career_days }
}

fn Career.has(self, entry: Entry) -> Bool { @first <= entry.days.first <= @last }

fn during(career: Career, entries: [Entry]) -> List<Entry> {
  claim every entry in result { entries.has(entry) and career.has(entry) }
  claim every entry in entries {
    if career.has(entry) { result.has(entry) }
  }

  entries.filter(entry => career.has(entry))
}

// A numbered record that fits breaks a run. If its date is partial, it may belong outside the run,
// so it only parts the blamed records that it lies wholly between.
fn longest_blamed_run(entries: [Entry], judgment: Judgment, career: Career) -> List<Entry> {
  // Within a date, the blamed come last, so that the order of the catalog's rows has no effect.
  by_date = List.filled_by(entries.size, at => at).sorted_by(at => {
    (entries[at].days.first, entries[at].days.last, judgment.verdicts[at] is :blamed(_))
  })

  // A run is a start and an end in `blamed`. The one that's still growing begins at `start`.
  var blamed = List<Entry>(), partial = List<Span>(), runs = List<(Size, Size)>(), start: Size = 0
  for at in by_date {
    entry = entries[at]
    if not career.has(entry) { continue }
    match judgment.verdicts[at] {
      :blamed(_) => {
        if last_parted(blamed[start..], partial, entry) is some(parted) {
          runs.push((start, blamed.size))
          start += parted + 1
        }

        blamed.push(entry)
      }
      :fits(_) if entry.number is not none => if entry.days.size() == 1 {
        runs.push((start, blamed.size))
        start = blamed.size
      } else {
        partial.push(entry.days)
      }
      :fits(_) | :in_doubt(_) => {}
    }
  }

  runs.push((start, blamed.size))
  (first, end) =
    runs.max_by(run => count_stops(blamed[run.0..run.1])) else panic("there's always a run")
  copy blamed[first..end]
}

// The last in the run that has one of the partial dates wholly between it and `next`.
fn last_parted(run: [Entry], partial: [Span], next: Entry) -> Size? {
  latest = try partial.filter(days => days.last < next.days.first).max_by(days => days.first)
  run.find_last_where(earlier => earlier.days.last < latest.first)
}

fn count_stops(entries: [Entry]) -> Int { Set.of(entries.map(entry => entry.stop())).size }

proof fn at_most_one_more_stop(many: [Entry], few: [Entry], extra: Entry) {
  require every entry in many {
    entry.stop() == extra.stop() or any other in few { entry.stop() == other.stop() }
  }

  claim count_stops(many) <= count_stops(few) + 1

  larger = Set.of(many.map(entry => entry.stop())).keys()
  smaller = Set.of(few.map(entry => entry.stop())).keys()
  pigeonhole(larger, stop => stop, smaller + [extra.stop()])
}
