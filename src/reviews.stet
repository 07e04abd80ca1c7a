// Takes one collector from their records to their findings. The claims on `review` are most of
// what README.md calls proved.
import ./advice { are_good_repairs, has_entry, is_due, is_due_as_uncovered }
import ./catalog { Collector, Record }
import ./conflicts { Entry }
import ./corrections { Correction }
import ./coverage { has_covered_day, is_narrowed }
import ./findings { Finding, findings_of }
import ./periods { Period }
import ./restarts { trusts_all_but }
import ./selection { select, the_covered_stay_the_same }
import ./speeds { Speeds }
import ./verdicts { Judgment, is_fair }

// `restart` has the records that show a restart of the numbers, and then the judgment's entries
// have none. The findings are in order of date. `repairs` has the corrections for cells that can't
// be used, such as a 25th month, by the position of their record.
pub data Review {
  judgment: Judgment,
  restart: List<Size>?,
  findings: List<Finding>,
  repairs: Map<Size, List<Correction>>,
}

// Nothing but the number is ever ignored, and only when there's a restart to report.
spec fn as_compared(entry: Entry, restart: List<Size>?) -> Entry {
  if restart is none { entry } else { Entry { ..entry, number: none } }
}

// The entries are just the collector's own records that have a covered day, each from its first
// such day to its last.
spec fn is_about(
  periods: [Period],
  records: [Record],
  collector: Collector,
  judgment: Judgment,
  restart: List<Size>?,
) -> Bool {
  (every position in collector.records {
    if records.get(position)?.entry() is some(own) and has_covered_day(periods, own) {
      any entry in judgment.entries { is_narrowed(periods, as_compared(own, restart), entry) }
    }
  })
    and every entry in judgment.entries {
      collector.records.has(entry.record)
        and records.get(entry.record)?.entry() is some(own)
        and has_covered_day(periods, own)
        and is_narrowed(periods, as_compared(own, restart), entry)
    }
}

pub fn review(
  speeds: Speeds,
  periods: [Period],
  records: [Record],
  collector: Collector,
) -> Review {
  proved require every at, record in records { record.position == at }
  claim is_about(periods, records, collector, result.judgment, result.restart)
  claim (result.judgment, result.restart)
    == compare(speeds, records, select(periods, records, collector).covered)
  claim is_fair(speeds, result.judgment)
  claim result.judgment == verdicts.judge(speeds, result.judgment.entries)

  // If all of the numbers have a series, they're checked, however many are wrong.
  claim result.restart is none or any position in collector.records {
    records.get(position) is some(record)
      and record.entry() is some(own)
      and own.number is not none
      and has_covered_day(periods, own)
      and not record.has_series
  }

  // Whoever is reported should be, and whoever doesn't fit is reported.
  claim every finding in result.findings {
    every suspect in finding.suspects() {
      if finding is :uncovered(_) {
        collector.records.has(suspect.entry.record)
          and is_due_as_uncovered(speeds, periods, records, result.judgment, suspect)
      } else {
        is_due(speeds, periods, records, result.judgment, suspect, finding is :blame(_))
      }
    }
  }

  claim every position in collector.records {
    if records.get(position)?.entry() is some(own) and not has_covered_day(periods, own) {
      any finding in result.findings {
        finding is :uncovered(_) and has_entry(finding.suspects(), own)
      }
    }
  }

  claim every at, entry in result.judgment.entries {
    result.judgment.verdicts[at] is :fits(_) or any finding in result.findings {
      any suspect in finding.suspects() { suspect.entry == entry }
    }
  }

  claim every position, found in result.repairs {
    are_good_repairs(speeds, periods, records, result.judgment, position, found)
  }

  selected = select(periods, records, collector)
  (judgment, restart) = compare(speeds, records, selected.covered)
  uncovered = advice.uncovered_suspects(speeds, periods, records, selected.uncovered, judgment)
  (blamed, doubted) = advice.suspects_in(speeds, periods, records, judgment)
  findings = findings_of(uncovered, blamed, doubted)
  repairs = advice.repairs_for(speeds, periods, records, collector, judgment)
  Review { judgment, restart, findings, repairs }
}

// Judges the entries, and does so again by travel alone if their numbers seem to have restarted.
fn compare(speeds: Speeds, records: [Record], entries: [Entry]) -> (Judgment, List<Size>?) {
  claim result.0.entries.size == entries.size
  claim every at, entry in entries { result.0.entries[at] == as_compared(entry, result.1) }
  claim is_fair(speeds, result.0) and result.0 == verdicts.judge(speeds, result.0.entries)
  claim result.1 is none or any entry in entries {
    entry.number is not none and records.get(entry.record) is some(record) and not record.has_series
  }

  // The guess is made from the judgment on these very entries.
  claim every slip: Entry {
    if trusts_all_but(verdicts.judge(speeds, entries), slip) { result.1 is none }
  }

  judgment = verdicts.judge(speeds, entries)
  restart = restarts.guess(speeds, records, judgment) else return (judgment, none)
  (restart.by_travel, restart.examples)
}

// Taking a record with no covered day out of the collector's list changes no verdict on the others,
// and nor does it change whether their numbers are taken to have restarted.
pub proof fn an_uncovered_record_has_no_say(
  speeds: Speeds,
  periods: [Period],
  records: [Record],
  whole: Collector,
  rest: Collector,
  at: Size,
) {
  require every position, record in records { record.position == position }
  require at < whole.records.size
  require rest.records == whole.records[..at] + whole.records[at + 1..]
  require records.get(whole.records[at])?.entry() is some(own) and not has_covered_day(periods, own)
  claim if review(speeds, periods, records, whole) returns with_it {
    if review(speeds, periods, records, rest) returns without_it {
      with_it.judgment == without_it.judgment and with_it.restart == without_it.restart
    }
  }

  the_covered_stay_the_same(periods, records, whole, rest, at)
}
