// Turns one collector's verdicts into the cases that a person should look at.
import graph { UnionFind }
import ./catalog { Collector, Record }
import ./conflicts { Entry }
import ./corrections { Correction, is_good, misses_no_slip }
import ./coverage { has_covered_day, is_narrowed }
import ./evidence { Objection }
import ./periods { Period }
import ./restarts
import ./selection { select }
import ./speeds { Speeds }
import ./verdicts { Judgment, is_fair }
import ./witnesses { context_for, witnesses_for }

// A record that's impossible, the evidence against it, and what would put it right.
pub data Suspect { entry: Entry, cited: List<Objection>, corrections: List<Correction> }

pub type Finding =
  | uncovered(List<Suspect>)  // They have no covered day, and are blamed with nothing cited.
  | blame(List<Suspect>)
  | doubt(List<Suspect>)  // Nobody is blamed. It has all of the suspects that cite each other.

pub fn Finding.suspects(self) -> [Suspect] {
  match self {
    :uncovered(suspects) | :blame(suspects) | :doubt(suspects) => suspects
  }
}

// The records that it counts as probably wrong or in doubt. A doubt falls on the witnesses too.
pub fn Finding.counted(self) -> List<Size> {
  match self {
    :uncovered(suspects) | :blame(suspects) => suspects.map(suspect => suspect.entry.record)
    :doubt(suspects) => with_witnesses(suspects).keys()
  }
}

// The suspects' records, and then those that are cited against them.
pub fn with_witnesses(suspects: [Suspect]) -> Set<Size> {
  claim every position: Size {
    result.has(position) == any suspect in suspects { involves(suspect, position) }
  }

  var records = Set.of(suspects.map(suspect => suspect.entry.record))
  for done, suspect in suspects {
    // Without this, the proof takes a long search.
    invariant every position: Size {
      records.has(position) == any at, other in suspects {
        other.entry.record == position or (at < done and involves(other, position))
      }
    }

    records.extend(suspect.cited.map(objection => objection.witness.record))
  }

  records
}

pub spec fn involves(suspect: Suspect, position: Size) -> Bool {
  suspect.entry.record == position
    or any objection in suspect.cited { objection.witness.record == position }
}

pub data Review {
  judgment: Judgment,       // After a restart, its entries have no numbers.
  restart: List<Size>?,     // The records that show it, if the numbers seem to have restarted
  findings: List<Finding>,  // In order of date
  // For cells that can't be used, such as a 25th month, by record
  repairs: Map<Size, List<Correction>>,
}

// Nothing but the number is ever ignored, and only when there's a restart to report.
spec fn as_compared(entry: Entry, restart: List<Size>?) -> Entry {
  if restart is none { entry } else { Entry { ..entry, number: none } }
}

// The entries are just the collector's own records that have a covered day, each from its first
// such day to its last.
spec fn is_about(
  periods: [Period],
  records: [Record],
  collector: Collector,
  judgment: Judgment,
  restart: List<Size>?,
) -> Bool {
  (every position in collector.records {
    if records.get(position)?.entry() is some(own) and has_covered_day(periods, own) {
      any entry in judgment.entries { is_narrowed(periods, as_compared(own, restart), entry) }
    }
  })
    and every entry in judgment.entries {
      collector.records.has(entry.record)
        and records.get(entry.record)?.entry() is some(own)
        and has_covered_day(periods, own)
        and is_narrowed(periods, as_compared(own, restart), entry)
    }
}

// The suspect has no covered day, and has all of its corrections and no others.
spec fn is_due_as_uncovered(
  speeds: Speeds,
  periods: [Period],
  records: [Record],
  judgment: Judgment,
  suspect: Suspect,
) -> Bool {
  opaque
  some(record) = records.get(suspect.entry.record) else return false
  others = witnesses_for(judgment, none)
  record.entry() == suspect.entry
    and not has_covered_day(periods, suspect.entry)
    and (every correction in suspect.corrections {
      is_good(speeds, periods, others, record, correction)
    })
    and misses_no_slip(speeds, periods, others, record, suspect.corrections)
}

// The suspect has the verdict that it's reported with, and all of its corrections and no others.
spec fn is_due(
  speeds: Speeds,
  periods: [Period],
  records: [Record],
  judgment: Judgment,
  suspect: Suspect,
  is_blamed: Bool,
) -> Bool {
  opaque
  (any at, entry in judgment.entries {
    entry == suspect.entry and match judgment.verdicts.get(at) {
      some(:blamed(cited)) => is_blamed and cited == suspect.cited
      some(:in_doubt(cited)) => not is_blamed and cited == suspect.cited
      else => false
    }
  }) and are_its_corrections(speeds, periods, records, judgment, suspect.entry, suspect.corrections)
}

spec fn are_its_corrections(
  speeds: Speeds,
  periods: [Period],
  records: [Record],
  judgment: Judgment,
  entry: Entry,
  found: [Correction],
) -> Bool {
  opaque
  some(record) = records.get(entry.record) else return false
  others = witnesses_for(judgment, entry.stop())
  (every correction in found { is_good(speeds, periods, others, record, correction) })
    and misses_no_slip(speeds, periods, others, record, found)
}

spec fn are_good_repairs(
  speeds: Speeds,
  periods: [Period],
  records: [Record],
  judgment: Judgment,
  position: Size,
  found: [Correction],
) -> Bool {
  opaque
  records.get(position) is some(record) and every correction in found {
    is_good(speeds, periods, witnesses_for(judgment, none), record, correction)
  }
}

pub fn review(
  speeds: Speeds,
  periods: [Period],
  records: [Record],
  collector: Collector,
) -> Review {
  proved require every at, record in records { record.position == at }
  claim is_about(periods, records, collector, result.judgment, result.restart)
  claim (result.judgment, result.restart)
    == compare(speeds, records, select(periods, records, collector).covered)
  claim is_fair(speeds, result.judgment)
  claim result.judgment == verdicts.judge(speeds, result.judgment.entries)

  // If all of the numbers have a series, they're checked, however many are wrong.
  claim result.restart is none or any position in collector.records {
    records.get(position) is some(record)
      and record.entry() is some(own)
      and own.number is not none
      and has_covered_day(periods, own)
      and not record.has_series
  }

  // Whoever is reported should be, and whoever doesn't fit is reported.
  claim every finding in result.findings {
    every suspect in finding.suspects() {
      if finding is :uncovered(_) {
        collector.records.has(suspect.entry.record)
          and is_due_as_uncovered(speeds, periods, records, result.judgment, suspect)
      } else {
        is_due(speeds, periods, records, result.judgment, suspect, finding is :blame(_))
      }
    }
  }

  claim every position in collector.records {
    if records.get(position)?.entry() is some(own) and not has_covered_day(periods, own) {
      any finding in result.findings {
        finding is :uncovered(_) and has_entry(finding.suspects(), own)
      }
    }
  }

  claim every at, entry in result.judgment.entries {
    result.judgment.verdicts[at] is :fits(_) or any finding in result.findings {
      any suspect in finding.suspects() { suspect.entry == entry }
    }
  }

  claim every position, found in result.repairs {
    are_good_repairs(speeds, periods, records, result.judgment, position, found)
  }

  selected = select(periods, records, collector)
  (judgment, restart) = compare(speeds, records, selected.covered)
  uncovered = uncovered_suspects(speeds, periods, records, selected.uncovered, judgment)
  (blamed, doubted) = suspects_in(speeds, periods, records, judgment)
  findings = findings_of(uncovered, blamed, doubted)
  repairs = repairs_for(speeds, periods, records, collector, judgment)
  Review { judgment, restart, findings, repairs }
}

// Taking a record with no covered day out of the collector's list changes no verdict on the others,
// and nor does it change whether their numbers are taken to have restarted.
pub proof fn an_uncovered_record_has_no_say(
  speeds: Speeds,
  periods: [Period],
  records: [Record],
  whole: Collector,
  rest: Collector,
  at: Size,
) {
  require every position, record in records { record.position == position }
  require at < whole.records.size
  require rest.records == whole.records[..at] + whole.records[at + 1..]
  require records.get(whole.records[at])?.entry() is some(own) and not has_covered_day(periods, own)
  claim if review(speeds, periods, records, whole) returns with_it {
    if review(speeds, periods, records, rest) returns without_it {
      with_it.judgment == without_it.judgment and with_it.restart == without_it.restart
    }
  }
}

// Judges the entries, and does so again by travel alone if their numbers seem to have restarted.
fn compare(speeds: Speeds, records: [Record], entries: [Entry]) -> (Judgment, List<Size>?) {
  judgment = verdicts.judge(speeds, entries)
  restart = restarts.guess(speeds, records, judgment) else return (judgment, none)
  (restart.by_travel, restart.examples)
}

fn uncovered_suspects(
  speeds: Speeds,
  periods: [Period],
  records: [Record],
  uncovered: [Entry],
  judgment: Judgment,
) -> List<Suspect> {
  proved require is_fair(speeds, judgment)
  proved require every entry in uncovered {
    records.get(entry.record)?.entry() == entry and not has_covered_day(periods, entry)
  }

  claim every suspect in result { uncovered.has(suspect.entry) }
  claim every suspect in result {
    is_due_as_uncovered(speeds, periods, records, judgment, suspect)
  }

  claim every entry in uncovered { has_entry(result, entry) }

  // No record in doubt is at their stops, since it has a covered day. So none is left out.
  context = context_for(speeds, judgment, none)
  var suspects = List<Suspect>()
  for entry in uncovered {
    // Without this, the proof takes a long search.
    invariant every suspect in suspects {
      is_due_as_uncovered(speeds, periods, records, judgment, suspect)
    }

    found = corrections.find(speeds, periods, context, records[entry.record], is_uncovered: true)
    suspects.push(Suspect { entry, cited: [], corrections: found })
  }

  suspects
}

// Returns those that are blamed, and those in doubt.
fn suspects_in(
  speeds: Speeds,
  periods: [Period],
  records: [Record],
  judgment: Judgment,
) -> (List<Suspect>, List<Suspect>) {
  proved require is_fair(speeds, judgment)
  proved require every entry in judgment.entries {
    records.get(entry.record)?.entry() is some(own) and has_covered_day(periods, own)
  }

  claim every suspect in result.0 { is_due(speeds, periods, records, judgment, suspect, true) }
  claim every suspect in result.1 { is_due(speeds, periods, records, judgment, suspect, false) }
  claim every at, entry in judgment.entries {
    judgment.verdicts[at] is :fits(_) or has_entry(result.0, entry) or has_entry(result.1, entry)
  }

  advice = corrections_by_stop(speeds, periods, records, judgment)
  var blamed = List<Suspect>(), doubted = List<Suspect>()
  for at, entry in judgment.entries {
    verdict = judgment.verdicts[at]
    (:in_doubt(cited) | :blamed(cited)) = verdict else continue
    suspect = Suspect { entry, cited, corrections: advice[entry] }
    if verdict is :blamed(_) { blamed.push(suspect) } else { doubted.push(suspect) }
  }

  (blamed, doubted)
}

// The corrections for each entry that doesn't fit. Those from one stop share a context, which can
// take a search for each of the collector's partial dates.
fn corrections_by_stop(
  speeds: Speeds,
  periods: [Period],
  records: [Record],
  judgment: Judgment,
) -> Map<Entry, List<Correction>> {
  proved require is_fair(speeds, judgment)
  proved require every entry in judgment.entries {
    records.get(entry.record)?.entry() is some(own) and has_covered_day(periods, own)
  }

  claim every entry, found in result {
    are_its_corrections(speeds, periods, records, judgment, entry, found)
  }

  var suspects = List<Entry>()
  for at, entry in judgment.entries {
    if judgment.verdicts[at] is not :fits(_) { suspects.push(entry) }
  }

  var advice = Map<Entry, List<Correction>>()
  for stop, lot in suspects.group_by(entry => entry.stop()) {
    context = context_for(speeds, judgment, stop)
    for entry in lot {
      advice[entry] =
        corrections.find(speeds, periods, context, records[entry.record], is_uncovered: false)
    }
  }

  advice
}

fn findings_of(uncovered: [Suspect], blamed: [Suspect], doubted: [Suspect]) -> List<Finding> {
  claim every finding in result {
    every suspect in finding.suspects() {
      match finding {
        :uncovered(_) => is_among(suspect, uncovered)
        :blame(_) => is_among(suspect, blamed)
        :doubt(_) => is_among(suspect, doubted)
      }
    }
  }

  claim every suspect in uncovered {
    any finding in result {
      finding is :uncovered(_) and has_entry(finding.suspects(), suspect.entry)
    }
  }

  claim every suspect in blamed {
    any finding in result { has_entry(finding.suspects(), suspect.entry) }
  }

  claim every suspect in doubted {
    any finding in result { has_entry(finding.suspects(), suspect.entry) }
  }

  set_aside = group_alike(uncovered).map(group => Finding.uncovered(group))
  blames = group_alike(blamed).map(group => Finding.blame(group))
  doubts = group_linked(doubted).map(group => Finding.doubt(group))
  (set_aside + blames + doubts).sorted_by(finding => finding.suspects()[0].entry.days.first)
}

fn repairs_for(
  speeds: Speeds,
  periods: [Period],
  records: [Record],
  collector: Collector,
  judgment: Judgment,
) -> Map<Size, List<Correction>> {
  proved require is_fair(speeds, judgment)
  claim every position, found in result {
    are_good_repairs(speeds, periods, records, judgment, position, found)
  }

  context = context_for(speeds, judgment, none)
  var repairs = Map<Size, List<Correction>>()
  for position in collector.records {
    record = records[position]
    if record.is_flawed() {
      repairs[position] = corrections.find_repairs(speeds, periods, context, record)
    }
  }

  repairs
}

// Specimens from one stop are shown together, if there's the same to say about each of them.
pub fn group_alike(suspects: [Suspect]) -> List<List<Suspect>> {
  claim is_grouping(result, suspects)

  groups = suspects.group_by(suspect => {
    advice = suspect.corrections.map(correction => {
      candidate = correction.candidate
      (candidate.field, candidate.text(), candidate.slip)
    })

    (suspect.entry.stop(), suspect.cited, advice)
  })

  groups.values()
}

// A group's advice is shown with its first suspect's neighbors. If that leaves a side empty, it may
// not be empty for another field number, so only those with the same gaps share the advice.
pub fn split_by_gaps(group: [Suspect]) -> List<List<Suspect>> {
  if group[0].gaps().is_empty() { return [copy group] }
  group.group_by(suspect => suspect.gaps()).values()
}

// The corrections that are shown with an empty side, and their neighbors.
fn Suspect.gaps(self) -> List<(Text, Entry?, Entry?)> {
  @corrections
    .filter(found => found.is_borne_out() and (found.before is none or found.after is none))
    .map(found => (found.candidate.text(), found.before, found.after))
}

fn group_linked(suspects: [Suspect]) -> List<List<Suspect>> {
  claim is_grouping(result, suspects)

  var links = UnionFind.new()
  for suspect in suspects {
    for objection in suspect.cited {
      _ = links.union(suspect.entry.record, objection.witness.record)
    }
  }

  var roots = Map<Size, Size>()
  for suspect in suspects {
    roots[suspect.entry.record] = links.find(suspect.entry.record)
  }

  suspects.group_by(suspect => roots[suspect.entry.record]).values()
}

spec fn has_entry(suspects: [Suspect], entry: Entry) -> Bool {
  any suspect in suspects { suspect.entry == entry }
}

spec fn is_among(suspect: Suspect, suspects: [Suspect]) -> Bool {
  any other in suspects { identical(other, suspect) }
}

// Nobody is added to the groups, and nobody is lost.
spec fn is_grouping(groups: [List<Suspect>], suspects: [Suspect]) -> Bool {
  (every group in groups {
    every suspect in group { is_among(suspect, suspects) }
  })
    and every suspect in suspects {
      any group in groups { has_entry(group, suspect.entry) }
    }
}
