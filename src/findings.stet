// Turns one collector's verdicts into the cases that a person should look at.
import graph { UnionFind }
import ./catalog { Collector, Record }
import ./conflicts { Entry }
import ./corrections { Context, Correction }
import ./evidence { Objection, examine, is_same_stop }
import ./restarts
import ./speeds { Speeds }
import ./verdicts { Judgment }

// A record that's impossible, the evidence against it, and what would put it right.
pub data Suspect { entry: Entry, cited: List<Objection>, corrections: List<Correction> }

// In a doubt, nobody is blamed. It has all of the suspects that cite each other.
pub type Finding = blame(List<Suspect>) | doubt(List<Suspect>)

pub fn Finding.suspects(self) -> [Suspect] {
  match self {
    :blame(suspects) | :doubt(suspects) => suspects
  }
}

// The findings are in order of date. `repairs` has the corrections for cells that can't be used,
// such as a 25th month, by the position of their record. If there's a `restart`, its records show
// that the collector started numbering again, and the field numbers were ignored.
pub data Review {
  findings: List<Finding>,
  repairs: Map<Size, List<Correction>>,
  restart: List<Size>?,
}

pub fn review(speeds: Speeds, records: [Record], collector: Collector) -> Review {
  dated = collector.records
    .filter_map(position => records[position].entry())
    .sorted_by(entry => (entry.days.first, entry.days.last, entry.number?.value else 0))
  restarts.Judged { entries, judgment, restart } = restarts.judge(speeds, dated)

  var blamed = List<Suspect>(), doubted = List<Suspect>()
  for at, entry in entries {
    verdict = judgment.verdicts[at]
    (:in_doubt(cited) | :blamed(cited)) = verdict else continue
    context = context_for(speeds, entries, judgment, entry)
    suspect = Suspect {
      entry,
      cited,
      corrections: corrections.find(speeds, context, records[entry.record]),
    }

    if verdict is :blamed(_) { blamed.push(suspect) } else { doubted.push(suspect) }
  }

  blames = group_alike(blamed).map(group => Finding.blame(group))
  doubts = group_linked(doubted).map(group => Finding.doubt(group))
  findings = (blames + doubts).sorted_by(finding => finding.suspects()[0].entry.days.first)

  var repairs = Map<Size, List<Correction>>()
  for position in collector.records {
    record = records[position]
    if not record.is_flawed() { continue }
    repairs[position] = corrections.find(
      speeds,
      context_for(speeds, entries, judgment, none),
      record,
    ).filter(correction => record.flaw(correction.candidate.field) is not none)
  }

  Review { findings, repairs, restart }
}

// Leaves out blamed records, and those in doubt at the suspect's own stop, which may share its
// slip.
fn context_for(speeds: Speeds, entries: [Entry], judgment: Judgment, suspect: Entry?) -> Context {
  require judgment.verdicts.size == entries.size
  claim every at, entry in entries {
    if judgment.verdicts[at] is :fits(_)
        or (judgment.verdicts[at] is :in_doubt(_) and not is_at_stop(entry, suspect)) {
      result.witnesses.has(entry)
    }
  }

  var context = Context { witnesses: [], settled: [] }
  for at, entry in entries {
    match judgment.verdicts[at] {
      :fits(day) => {
        context.witnesses.push(entry)
        if entry.days.first < entry.days.last { context.settled.push((entry, day)) }
      }
      :in_doubt(_) => if not is_at_stop(entry, suspect) { context.witnesses.push(entry) }
      :blamed(_) => {}
    }
  }

  // A partial date that's in doubt may have a day again, now that the suspect's stop is left out.
  for at, entry in entries {
    if judgment.verdicts[at] is :in_doubt(cited)
        and entry.days.first < entry.days.last
        and cited.any(objection => is_at_stop(objection.witness, suspect))
        and examine(speeds, context.witnesses, entry) is :possible(day) {
      context.settled.push((entry, day))
    }
  }

  context
}

fn is_at_stop(entry: Entry, stop: Entry?) -> Bool {
  stop is some(other) and is_same_stop(entry, other)
}

// Specimens from one stop are shown together, if there's the same to say about each of them.
pub fn group_alike(suspects: [Suspect]) -> List<List<Suspect>> {
  groups = suspects.group_by(suspect => {
    advice = suspect.corrections.map(correction => {
      candidate = correction.candidate
      (candidate.field, candidate.text(), candidate.slip)
    })

    (suspect.entry.days, suspect.entry.place, suspect.cited, advice)
  })

  groups.values()
}

// A group's advice is shown with its first suspect's neighbors. If that leaves a side empty, it may
// not be empty for another field number, so only those with the same gaps share the advice.
pub fn split_by_gaps(group: [Suspect]) -> List<List<Suspect>> {
  if group[0].gaps().is_empty() { return [copy group] }
  group.group_by(suspect => suspect.gaps()).values()
}

// The corrections that are shown with an empty side, and their neighbors.
fn Suspect.gaps(self) -> List<(Text, Entry?, Entry?)> {
  @corrections
    .filter(found => found.is_borne_out() and (found.before is none or found.after is none))
    .map(found => (found.candidate.text(), found.before, found.after))
}

fn group_linked(suspects: [Suspect]) -> List<List<Suspect>> {
  var links = UnionFind.new()
  for suspect in suspects {
    for objection in suspect.cited {
      _ = links.union(suspect.entry.record, objection.witness.record)
    }
  }

  suspects.group_by(suspect => links.find(suspect.entry.record)).values()
}
