// Gathers the corrections for each of a collector's suspects, and the repairs for unusable cells.
import ./catalog { Collector, Record }
import ./conflicts { Entry }
import ./corrections { Correction, is_good, misses_no_slip }
import ./coverage { has_covered_day }
import ./evidence { Objection }
import ./periods { Period }
import ./speeds { Speeds }
import ./verdicts { Judgment, is_fair }
import ./witnesses { context_for, witnesses_for }

// A record that's impossible, the evidence against it, and what would put it right.
pub data Suspect { entry: Entry, cited: List<Objection>, corrections: List<Correction> }

// The suspect has no covered day, and has all of its corrections and no others.
pub spec fn is_due_as_uncovered(
  speeds: Speeds,
  periods: [Period],
  records: [Record],
  judgment: Judgment,
  suspect: Suspect,
) -> Bool {
  opaque
  some(record) = records.get(suspect.entry.record) else return false
  others = witnesses_for(judgment, none)
  record.entry() == suspect.entry
    and not has_covered_day(periods, suspect.entry)
    and (every correction in suspect.corrections {
      is_good(speeds, periods, others, record, correction)
    })
    and misses_no_slip(speeds, periods, others, record, suspect.corrections)
}

// The suspect has the verdict that it's reported with, and all of its corrections and no others.
pub spec fn is_due(
  speeds: Speeds,
  periods: [Period],
  records: [Record],
  judgment: Judgment,
  suspect: Suspect,
  is_blamed: Bool,
) -> Bool {
  opaque
  (any at, entry in judgment.entries {
    entry == suspect.entry and match judgment.verdicts.get(at) {
      some(:blamed(cited)) => is_blamed and cited == suspect.cited
      some(:in_doubt(cited)) => not is_blamed and cited == suspect.cited
      else => false
    }
  }) and are_its_corrections(speeds, periods, records, judgment, suspect.entry, suspect.corrections)
}

spec fn are_its_corrections(
  speeds: Speeds,
  periods: [Period],
  records: [Record],
  judgment: Judgment,
  entry: Entry,
  found: [Correction],
) -> Bool {
  opaque
  some(record) = records.get(entry.record) else return false
  others = witnesses_for(judgment, entry.stop())
  (every correction in found { is_good(speeds, periods, others, record, correction) })
    and misses_no_slip(speeds, periods, others, record, found)
}

pub spec fn are_good_repairs(
  speeds: Speeds,
  periods: [Period],
  records: [Record],
  judgment: Judgment,
  position: Size,
  found: [Correction],
) -> Bool {
  opaque
  records.get(position) is some(record) and every correction in found {
    is_good(speeds, periods, witnesses_for(judgment, none), record, correction)
  }
}

pub fn uncovered_suspects(
  speeds: Speeds,
  periods: [Period],
  records: [Record],
  uncovered: [Entry],
  judgment: Judgment,
) -> List<Suspect> {
  proved require is_fair(speeds, judgment)
  proved require every entry in uncovered {
    records.get(entry.record)?.entry() == entry and not has_covered_day(periods, entry)
  }

  claim every suspect in result { uncovered.has(suspect.entry) }
  claim every suspect in result {
    is_due_as_uncovered(speeds, periods, records, judgment, suspect)
  }

  claim every entry in uncovered { has_entry(result, entry) }

  // No record in doubt is at their stops, since it has a covered day. So none is left out.
  context = context_for(speeds, judgment, none)
  var suspects = List<Suspect>()
  for entry in uncovered {
    // Without this, the proof takes a long search.
    invariant every suspect in suspects {
      is_due_as_uncovered(speeds, periods, records, judgment, suspect)
    }

    found = corrections.find(speeds, periods, context, records[entry.record], is_uncovered: true)
    suspects.push(Suspect { entry, cited: [], corrections: found })
  }

  suspects
}

// Returns those that are blamed, and those in doubt.
pub fn suspects_in(
  speeds: Speeds,
  periods: [Period],
  records: [Record],
  judgment: Judgment,
) -> (List<Suspect>, List<Suspect>) {
  proved require is_fair(speeds, judgment)
  proved require every entry in judgment.entries {
    records.get(entry.record)?.entry() is some(own) and has_covered_day(periods, own)
  }

  claim every suspect in result.0 { is_due(speeds, periods, records, judgment, suspect, true) }
  claim every suspect in result.1 { is_due(speeds, periods, records, judgment, suspect, false) }
  claim every at, entry in judgment.entries {
    judgment.verdicts[at] is :fits(_) or has_entry(result.0, entry) or has_entry(result.1, entry)
  }

  by_entry = corrections_by_stop(speeds, periods, records, judgment)
  var blamed = List<Suspect>(), doubted = List<Suspect>()
  for at, entry in judgment.entries {
    verdict = judgment.verdicts[at]
    (:in_doubt(cited) | :blamed(cited)) = verdict else continue
    suspect = Suspect { entry, cited, corrections: by_entry[entry] }
    if verdict is :blamed(_) { blamed.push(suspect) } else { doubted.push(suspect) }
  }

  (blamed, doubted)
}

// The corrections for each entry that doesn't fit. Those from one stop share a context, which can
// take a search for each of the collector's partial dates.
fn corrections_by_stop(
  speeds: Speeds,
  periods: [Period],
  records: [Record],
  judgment: Judgment,
) -> Map<Entry, List<Correction>> {
  proved require is_fair(speeds, judgment)
  proved require every entry in judgment.entries {
    records.get(entry.record)?.entry() is some(own) and has_covered_day(periods, own)
  }

  claim every entry, found in result {
    are_its_corrections(speeds, periods, records, judgment, entry, found)
  }

  var suspects = List<Entry>()
  for at, entry in judgment.entries {
    if judgment.verdicts[at] is not :fits(_) { suspects.push(entry) }
  }

  prove every entry in suspects { judgment.entries.has(entry) }

  var by_entry = Map<Entry, List<Correction>>()
  for stop, lot in suspects.group_by(entry => entry.stop()) {
    invariant every entry, found in by_entry {
      are_its_corrections(speeds, periods, records, judgment, entry, found)
    }

    context = context_for(speeds, judgment, stop)
    for entry in lot {
      prove judgment.entries.has(entry) and entry.stop() == stop
      by_entry[entry] =
        corrections.find(speeds, periods, context, records[entry.record], is_uncovered: false)
    }
  }

  by_entry
}

pub fn repairs_for(
  speeds: Speeds,
  periods: [Period],
  records: [Record],
  collector: Collector,
  judgment: Judgment,
) -> Map<Size, List<Correction>> {
  proved require is_fair(speeds, judgment)
  claim every position, found in result {
    are_good_repairs(speeds, periods, records, judgment, position, found)
  }

  context = context_for(speeds, judgment, none)
  var repairs = Map<Size, List<Correction>>()
  for position in collector.records {
    record = records[position]
    if record.is_flawed() {
      repairs[position] = corrections.find_repairs(speeds, periods, context, record)
    }
  }

  repairs
}

pub spec fn has_entry(suspects: [Suspect], entry: Entry) -> Bool {
  any suspect in suspects { suspect.entry == entry }
}
