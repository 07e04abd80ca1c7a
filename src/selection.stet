// Chooses which of a collector's records are compared, and by which of their days.
part proofs/selection

import ./catalog { Collector, Record }
import ./conflicts { Entry }
import ./coverage { has_covered_day, is_narrowed, narrow }
import ./periods { Period }

// Each of a collector's records with a usable date is in one of these lists.
pub data Selection {
  covered: List<Entry>,    // Each runs from its first covered day to its last.
  uncovered: List<Entry>,  // These have no covered day, and are as they were typed.
}

// The entries are just the records at `positions` that have a covered day, each from its first
// such day to its last.
pub spec fn are_the_covered(
  periods: [Period],
  records: [Record],
  positions: [Size],
  entries: [Entry],
) -> Bool {
  (every position in positions {
    if records.get(position)?.entry() is some(own) and has_covered_day(periods, own) {
      any entry in entries { is_narrowed(periods, own, entry) }
    }
  })
    and every entry in entries {
      positions.has(entry.record)
        and records.get(entry.record)?.entry() is some(own)
        and has_covered_day(periods, own)
        and is_narrowed(periods, own, entry)
    }
}

// The entries are just the records at `positions` that have a usable date but no covered day.
pub spec fn are_the_uncovered(
  periods: [Period],
  records: [Record],
  positions: [Size],
  entries: [Entry],
) -> Bool {
  (every position in positions {
    if records.get(position)?.entry() is some(own) and not has_covered_day(periods, own) {
      entries.has(own)
    }
  })
    and every entry in entries {
      positions.has(entry.record)
        and records.get(entry.record)?.entry() == entry
        and not has_covered_day(periods, entry)
    }
}

// Both lists are in order of date.
pub fn select(periods: [Period], records: [Record], collector: Collector) -> Selection {
  proved require every at, record in records { record.position == at }
  claim are_the_covered(periods, records, collector.records, result.covered)
  claim are_the_uncovered(periods, records, collector.records, result.uncovered)
  claim result.covered
    == in_date_order(split_by_coverage(periods, records, collector.records).covered)

  split = split_by_coverage(periods, records, collector.records)
  Selection { covered: in_date_order(split.covered), uncovered: in_date_order(split.uncovered) }
}

// This is the only place that asks whether a record, as it's typed, has a covered day.
fn split_by_coverage(periods: [Period], records: [Record], positions: [Size]) -> Selection {
  proved require every at, record in records { record.position == at }
  claim are_the_covered(periods, records, positions, result.covered)
  claim are_the_uncovered(periods, records, positions, result.uncovered)
  claim result.covered.map(entry => entry.record) == in_play(periods, records, positions)

  var covered = List<Entry>(), uncovered = List<Entry>()
  for done, position in positions {
    invariant are_the_covered(periods, records, positions[..done], covered)
    invariant are_the_uncovered(periods, records, positions[..done], uncovered)
    invariant covered.map(entry => entry.record) == in_play(periods, records, positions[..done])

    own = records[position].entry() else continue
    if narrow(periods, own) is some(entry) { covered.push(entry) } else { uncovered.push(own) }
  }

  Selection { covered, uncovered }
}

// All of the collector's records with a usable date, in order of date, whatever the periods say.
pub fn as_typed(records: [Record], collector: Collector) -> List<Entry> {
  in_date_order(collector.records.filter_map(position => records[position].entry()))
}

fn in_date_order(entries: [Entry]) -> List<Entry> {
  entries.sorted_by(entry => (entry.days.first, entry.days.last, entry.number?.value else 0))
}
