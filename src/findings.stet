// Turns one collector's verdicts into the cases that a person should look at.
import graph { UnionFind }
import ./catalog { Collector, Record }
import ./conflicts { Entry }
import ./corrections { Correction, is_good, misses_no_slip }
import ./evidence { Objection }
import ./periods { Period }
import ./restarts { Judged, as_compared }
import ./speeds { Speeds }
import ./verdicts { is_fair }
import ./witnesses { context_for, witnesses_for }

// A record that's impossible, the evidence against it, and what would put it right.
pub data Suspect { entry: Entry, cited: List<Objection>, corrections: List<Correction> }

// In a doubt, nobody is blamed. It has all of the suspects that cite each other.
pub type Finding = blame(List<Suspect>) | doubt(List<Suspect>)

pub fn Finding.suspects(self) -> [Suspect] {
  match self {
    :blame(suspects) | :doubt(suspects) => suspects
  }
}

// The findings are in order of date. `repairs` has the corrections for cells that can't be used,
// such as a 25th month, by the position of their record.
pub data Review { judged: Judged, findings: List<Finding>, repairs: Map<Size, List<Correction>> }

// The entries are just the collector's own records that have a date.
spec fn is_about(records: [Record], collector: Collector, judged: Judged) -> Bool {
  (every position in collector.records {
    if records.get(position)?.entry() is some(own) {
      judged.entries.has(as_compared(own, judged.restart))
    }
  })
    and every entry in judged.entries {
      collector.records.has(entry.record)
        and records.get(entry.record)?.entry() is some(own)
        and entry == as_compared(own, judged.restart)
    }
}

// The suspect has the verdict that it's reported with, and all of its corrections and no others.
spec fn is_due(
  speeds: Speeds,
  periods: [Period],
  records: [Record],
  judged: Judged,
  suspect: Suspect,
  is_blamed: Bool,
) -> Bool {
  opaque
  some(record) = records.get(suspect.entry.record) else return false
  others = witnesses_for(judged, suspect.entry)
  (any at, entry in judged.entries {
    entry == suspect.entry and match judged.judgment.verdicts.get(at) {
      some(:blamed(cited)) => is_blamed and cited == suspect.cited
      some(:in_doubt(cited)) => not is_blamed and cited == suspect.cited
      else => false
    }
  })
    and (every correction in suspect.corrections {
      is_good(speeds, periods, others, record, correction)
    })
    and misses_no_slip(speeds, periods, others, record, suspect.corrections)
}

spec fn are_good_repairs(
  speeds: Speeds,
  periods: [Period],
  records: [Record],
  judged: Judged,
  position: Size,
  found: [Correction],
) -> Bool {
  opaque
  records.get(position) is some(record) and every correction in found {
    is_good(speeds, periods, witnesses_for(judged, none), record, correction)
  }
}

pub fn review(
  speeds: Speeds,
  periods: [Period],
  records: [Record],
  collector: Collector,
) -> Review {
  proved require every at, record in records { record.position == at }
  claim is_about(records, collector, result.judged)
  claim result.judged
    == restarts.judge(speeds, dated_entries(records, collector), lacks_a_series(records, collector))
  claim is_fair(speeds, result.judged.entries, result.judged.judgment)
  claim result.judged.judgment == verdicts.judge(speeds, result.judged.entries)

  // If all of the numbers have a series, they're checked, however many are wrong.
  claim result.judged.restart is none or any position in collector.records {
    records.get(position) is some(record)
      and record.entry()?.number is not none
      and not record.has_series
  }

  // Whoever is reported should be, and whoever doesn't fit is reported.
  claim every finding in result.findings {
    every suspect in finding.suspects() {
      is_due(speeds, periods, records, result.judged, suspect, finding is :blame(_))
    }
  }

  claim every at, entry in result.judged.entries {
    result.judged.judgment.verdicts[at] is :fits(_) or any finding in result.findings {
      any suspect in finding.suspects() { suspect.entry == entry }
    }
  }

  claim every position, found in result.repairs {
    are_good_repairs(speeds, periods, records, result.judged, position, found)
  }

  judged =
    restarts.judge(speeds, dated_entries(records, collector), lacks_a_series(records, collector))
  (blamed, doubted) = suspects_in(speeds, periods, records, judged)
  findings = findings_of(blamed, doubted)
  repairs = repairs_for(speeds, periods, records, collector, judged)
  Review { judged, findings, repairs }
}

fn dated_entries(records: [Record], collector: Collector) -> List<Entry> {
  proved require every at, record in records { record.position == at }
  claim every position in collector.records {
    if records.get(position)?.entry() is some(own) { result.has(own) }
  }

  claim every entry in result {
    collector.records.has(entry.record) and records.get(entry.record)?.entry() == entry
  }

  collector.records
    .filter_map(position => records[position].entry())
    .sorted_by(entry => (entry.days.first, entry.days.last, entry.number?.value else 0))
}

// Only then could the numbers have restarted without the catalog saying so.
fn lacks_a_series(records: [Record], collector: Collector) -> Bool {
  collector.records.any(position => {
    record = records[position]
    not record.has_series and record.entry()?.number is not none
  })
}

// Returns those that are blamed, and those in doubt.
fn suspects_in(
  speeds: Speeds,
  periods: [Period],
  records: [Record],
  judged: Judged,
) -> (List<Suspect>, List<Suspect>) {
  proved require is_fair(speeds, judged.entries, judged.judgment)
  claim every suspect in result.0 { is_due(speeds, periods, records, judged, suspect, true) }
  claim every suspect in result.1 { is_due(speeds, periods, records, judged, suspect, false) }
  claim every at, entry in judged.entries {
    judged.judgment.verdicts[at] is :fits(_)
      or has_entry(result.0, entry)
      or has_entry(result.1, entry)
  }

  var blamed = List<Suspect>(), doubted = List<Suspect>()
  for at, entry in judged.entries {
    verdict = judged.judgment.verdicts[at]
    (:in_doubt(cited) | :blamed(cited)) = verdict else continue
    context = context_for(speeds, judged, entry)
    suspect = Suspect {
      entry,
      cited,
      corrections: corrections.find(speeds, periods, context, records[entry.record]),
    }

    if verdict is :blamed(_) { blamed.push(suspect) } else { doubted.push(suspect) }
  }

  (blamed, doubted)
}

fn findings_of(blamed: [Suspect], doubted: [Suspect]) -> List<Finding> {
  claim every finding in result {
    every suspect in finding.suspects() {
      if finding is :blame(_) { is_among(suspect, blamed) } else { is_among(suspect, doubted) }
    }
  }

  claim every suspect in blamed {
    any finding in result { has_entry(finding.suspects(), suspect.entry) }
  }

  claim every suspect in doubted {
    any finding in result { has_entry(finding.suspects(), suspect.entry) }
  }

  blames = group_alike(blamed).map(group => Finding.blame(group))
  doubts = group_linked(doubted).map(group => Finding.doubt(group))
  (blames + doubts).sorted_by(finding => finding.suspects()[0].entry.days.first)
}

fn repairs_for(
  speeds: Speeds,
  periods: [Period],
  records: [Record],
  collector: Collector,
  judged: Judged,
) -> Map<Size, List<Correction>> {
  proved require is_fair(speeds, judged.entries, judged.judgment)
  claim every position, found in result {
    are_good_repairs(speeds, periods, records, judged, position, found)
  }

  context = context_for(speeds, judged, none)
  var repairs = Map<Size, List<Correction>>()
  for position in collector.records {
    record = records[position]
    if record.is_flawed() {
      repairs[position] = corrections.find_repairs(speeds, periods, context, record)
    }
  }

  repairs
}

// Specimens from one stop are shown together, if there's the same to say about each of them.
pub fn group_alike(suspects: [Suspect]) -> List<List<Suspect>> {
  claim is_grouping(result, suspects)

  groups = suspects.group_by(suspect => {
    advice = suspect.corrections.map(correction => {
      candidate = correction.candidate
      (candidate.field, candidate.text(), candidate.slip)
    })

    (suspect.entry.days, suspect.entry.place, suspect.cited, advice)
  })

  groups.values()
}

// A group's advice is shown with its first suspect's neighbors. If that leaves a side empty, it may
// not be empty for another field number, so only those with the same gaps share the advice.
pub fn split_by_gaps(group: [Suspect]) -> List<List<Suspect>> {
  if group[0].gaps().is_empty() { return [copy group] }
  group.group_by(suspect => suspect.gaps()).values()
}

// The corrections that are shown with an empty side, and their neighbors.
fn Suspect.gaps(self) -> List<(Text, Entry?, Entry?)> {
  @corrections
    .filter(found => found.is_borne_out() and (found.before is none or found.after is none))
    .map(found => (found.candidate.text(), found.before, found.after))
}

fn group_linked(suspects: [Suspect]) -> List<List<Suspect>> {
  claim is_grouping(result, suspects)

  var links = UnionFind.new()
  for suspect in suspects {
    for objection in suspect.cited {
      _ = links.union(suspect.entry.record, objection.witness.record)
    }
  }

  var roots = Map<Size, Size>()
  for suspect in suspects {
    roots[suspect.entry.record] = links.find(suspect.entry.record)
  }

  suspects.group_by(suspect => roots[suspect.entry.record]).values()
}

spec fn has_entry(suspects: [Suspect], entry: Entry) -> Bool {
  any suspect in suspects { suspect.entry == entry }
}

spec fn is_among(suspect: Suspect, suspects: [Suspect]) -> Bool {
  any other in suspects { identical(other, suspect) }
}

// Nobody is added to the groups, and nobody is lost.
spec fn is_grouping(groups: [List<Suspect>], suspects: [Suspect]) -> Bool {
  (every group in groups {
    every suspect in group { is_among(suspect, suspects) }
  })
    and every suspect in suspects {
      any group in groups { has_entry(group, suspect.entry) }
    }
}
