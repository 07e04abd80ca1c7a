// Notices a collector who began numbering again, say each year. Their records then look out of
// order by the hundred, through no slip of the typist's.
import ./conflicts { Entry }
import ./evidence { is_same_stop }
import ./speeds { Speeds }
import ./verdicts { Judgment, is_fair }

// This many stops with wrong numbers may be plain slips, however they're arranged.
const few_stops = 10

// After a restart, the entries have lost their numbers and were judged by travel, and `restart` has
// the records that show it.
pub data Judged { entries: List<Entry>, judgment: Judgment, restart: List<Size>? }

// Nothing but the number is ever ignored, and only when there's a restart to report.
pub spec fn as_compared(entry: Entry, restart: List<Size>?) -> Entry {
  if restart is none { entry } else { Entry { ..entry, number: none } }
}

pub fn judge(speeds: Speeds, entries: [Entry]) -> Judged {
  claim result.entries.size == entries.size
  claim every at, entry in entries { result.entries[at] == as_compared(entry, result.restart) }
  claim result.judgment == verdicts.judge(speeds, result.entries)
  claim is_fair(speeds, result.entries, result.judgment)

  // A sound journey isn't taken for a restart, and nor is one with a single record blamed.
  claim every slip: Entry {
    if trusts_all_but(entries, verdicts.judge(speeds, entries), slip) { result.restart is none }
  }

  judgment = verdicts.judge(speeds, entries)
  stops = count_stops(entries)
  lost = stops - count_stops(judgment.trusted)
  run = longest_blamed_run(entries, judgment)

  // Slips are few and scattered. A restart gives one long run, or many short ones.
  if count_stops(run) > few_stops or (lost > few_stops and lost * 4 > stops) {
    unnumbered = entries.map(entry => Entry { ..entry, number: none })
    by_travel = verdicts.judge(speeds, unnumbered)
    prove every slip: Entry {
      if trusts_all_but(entries, judgment, slip) {
        count_stops(by_travel.trusted) <= count_stops(judgment.trusted) + 1
      }
    } by {
      at_most_one_more_stop(by_travel.trusted, judgment.trusted, slip)
    }

    if count_stops(by_travel.trusted) - count_stops(judgment.trusted) > few_stops {
      return Judged {
        entries: unnumbered,
        judgment: by_travel,
        restart: run.map(entry => entry.record),
      }
    }
  }

  Judged { entries, judgment, restart: none }
}

spec fn trusts_all_but(entries: [Entry], judgment: Judgment, slip: Entry) -> Bool {
  every entry in entries { entry == slip or judgment.trusted.has(entry) }
}

// Only a numbered record with an exact date ends a run, since a vague one may belong outside it.
fn longest_blamed_run(entries: [Entry], judgment: Judgment) -> List<Entry> {
  // Within a date, the blamed come last, so that the order of the catalog's rows has no effect.
  by_date = List.filled_by(entries.size, at => at).sorted_by(at => {
    (entries[at].days.first, entries[at].days.last, judgment.verdicts[at] is :blamed(_))
  })

  var runs: List<List<Entry>> = [[]]
  for at in by_date {
    entry = entries[at]
    match judgment.verdicts[at] {
      :blamed(_) => runs[runs.size - 1].push(entry)
      :fits(_) if entry.number is not none and entry.days.first == entry.days.last => runs.push([])
      :fits(_) | :in_doubt(_) => {}
    }
  }

  runs.max_by(run => count_stops(run)) else panic("there's always a run")
}

fn count_stops(entries: [Entry]) -> Int {
  Set.of(entries.map(entry => (entry.days, entry.place))).size
}

proof fn at_most_one_more_stop(many: [Entry], few: [Entry], extra: Entry) {
  require every entry in many {
    is_same_stop(entry, extra) or any other in few { is_same_stop(entry, other) }
  }

  claim count_stops(many) <= count_stops(few) + 1

  larger = Set.of(many.map(entry => (entry.days, entry.place))).keys()
  smaller = Set.of(few.map(entry => (entry.days, entry.place))).keys()
  pigeonhole(larger, stop => stop, smaller + [(extra.days, extra.place)])
}
