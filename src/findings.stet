// Turns one collector's verdicts into the cases that a person should look at.
import graph { UnionFind }
import ./catalog { Collector, Record }
import ./conflicts { Entry }
import ./evidence { Objection }
import ./speeds { Speeds }
import ./verdicts { Verdict }

// A record that's impossible, and the evidence against it.
pub data Suspect { entry: Entry, cited: List<Objection> }

// In a doubt, nobody is blamed. It has all of the suspects that cite each other.
pub type Finding = blame(List<Suspect>) | doubt(List<Suspect>)

pub fn Finding.suspects(self) -> [Suspect] {
  match self {
    :blame(suspects) | :doubt(suspects) => suspects
  }
}

// The findings are in order of date.
pub fn find(speeds: Speeds, records: [Record], collector: Collector) -> List<Finding> {
  entries = collector.records
    .filter_map(position => records[position].entry())
    .sorted_by(entry => (entry.days.first, entry.days.last, entry.number?.value else 0))
  judgment = verdicts.judge(speeds, entries)

  var blamed = List<Suspect>(), doubted = List<Suspect>()
  for at, entry in entries {
    match judgment.verdicts[at] {
      :fits(_) => {}
      :in_doubt(cited) => doubted.push(Suspect { entry, cited })
      :blamed(cited) => blamed.push(Suspect { entry, cited })
    }
  }

  blames = group_alike(blamed).map(group => Finding.blame(group))
  doubts = group_linked(doubted).map(group => Finding.doubt(group))
  (blames + doubts).sorted_by(finding => finding.suspects()[0].entry.days.first)
}

// Specimens from one stop are shown together, if there's the same to say about each of them.
pub fn group_alike(suspects: [Suspect]) -> List<List<Suspect>> {
  suspects.group_by(suspect => (suspect.entry.days, suspect.entry.place, suspect.cited)).values()
}

fn group_linked(suspects: [Suspect]) -> List<List<Suspect>> {
  var links = UnionFind.new()
  for suspect in suspects {
    for objection in suspect.cited {
      _ = links.union(suspect.entry.record, objection.witness.record)
    }
  }

  suspects.group_by(suspect => links.find(suspect.entry.record)).values()
}
