// Groups a collector's suspects into the cases that a person should look at.
import graph { UnionFind }
import ./advice { Suspect, has_entry }
import ./conflicts { Entry }

pub type Finding =
  | uncovered(List<Suspect>)  // They have no covered day, and are blamed with nothing cited.
  | blame(List<Suspect>)
  | doubt(List<Suspect>)  // Nobody is blamed. It has all of the suspects that cite each other.

pub fn Finding.suspects(self) -> [Suspect] {
  match self {
    :uncovered(suspects) | :blame(suspects) | :doubt(suspects) => suspects
  }
}

// The records that it blames or puts in doubt, ticked or not. A doubt falls on the witnesses too.
pub fn Finding.implicated(self) -> List<Size> {
  match self {
    :uncovered(suspects) | :blame(suspects) => suspects.map(suspect => suspect.entry.record)
    :doubt(suspects) => with_witnesses(suspects).keys()
  }
}

// The suspects' records, and then those that are cited against them.
pub fn with_witnesses(suspects: [Suspect]) -> Set<Size> {
  claim every position: Size {
    result.has(position) == any suspect in suspects { involves(suspect, position) }
  }

  var records = Set.of(suspects.map(suspect => suspect.entry.record))
  for done, suspect in suspects {
    // Without this, the proof takes a long search.
    invariant every position: Size {
      records.has(position) == any at, other in suspects {
        other.entry.record == position or (at < done and involves(other, position))
      }
    }

    records.extend(suspect.cited.map(objection => objection.witness.record))
  }

  records
}

pub spec fn involves(suspect: Suspect, position: Size) -> Bool {
  suspect.entry.record == position
    or any objection in suspect.cited { objection.witness.record == position }
}

pub fn findings_of(uncovered: [Suspect], blamed: [Suspect], doubted: [Suspect]) -> List<Finding> {
  claim every finding in result {
    every suspect in finding.suspects() {
      match finding {
        :uncovered(_) => is_among(suspect, uncovered)
        :blame(_) => is_among(suspect, blamed)
        :doubt(_) => is_among(suspect, doubted)
      }
    }
  }

  claim every suspect in uncovered {
    any finding in result {
      finding is :uncovered(_) and has_entry(finding.suspects(), suspect.entry)
    }
  }

  claim every suspect in blamed {
    any finding in result { has_entry(finding.suspects(), suspect.entry) }
  }

  claim every suspect in doubted {
    any finding in result { has_entry(finding.suspects(), suspect.entry) }
  }

  set_aside = group_alike(uncovered).map(group => Finding.uncovered(group))
  blames = group_alike(blamed).map(group => Finding.blame(group))
  doubts = group_linked(doubted).map(group => Finding.doubt(group))
  (set_aside + blames + doubts).sorted_by(finding => finding.suspects()[0].entry.days.first)
}

// Specimens from one stop are shown together, if there's the same to say about each of them.
pub fn group_alike(suspects: [Suspect]) -> List<List<Suspect>> {
  claim is_grouping(result, suspects)

  groups = suspects.group_by(suspect => {
    changes = suspect.corrections.map(correction => {
      candidate = correction.candidate
      (candidate.field, candidate.text(), candidate.slip)
    })

    (suspect.entry.stop(), suspect.cited, changes)
  })

  groups.values()
}

// A group's advice is shown with its first suspect's neighbors. If that leaves a side empty, it may
// not be empty for another field number, so only those with the same gaps share the advice.
pub fn split_by_gaps(group: [Suspect]) -> List<List<Suspect>> {
  if gaps_of(group[0]).is_empty() { return [copy group] }
  group.group_by(suspect => gaps_of(suspect)).values()
}

// The corrections that are shown with an empty side, and their neighbors.
fn gaps_of(suspect: Suspect) -> List<(Text, Entry?, Entry?)> {
  suspect.corrections
    .filter(found => found.is_borne_out() and (found.before is none or found.after is none))
    .map(found => (found.candidate.text(), found.before, found.after))
}

fn group_linked(suspects: [Suspect]) -> List<List<Suspect>> {
  claim is_grouping(result, suspects)

  var links = UnionFind.new()
  for suspect in suspects {
    for objection in suspect.cited {
      _ = links.union(suspect.entry.record, objection.witness.record)
    }
  }

  var roots = Map<Size, Size>()
  for suspect in suspects {
    roots[suspect.entry.record] = links.find(suspect.entry.record)
  }

  suspects.group_by(suspect => roots[suspect.entry.record]).values()
}

spec fn is_among(suspect: Suspect, suspects: [Suspect]) -> Bool {
  any other in suspects { identical(other, suspect) }
}

// Nobody is added to the groups, and nobody is lost.
spec fn is_grouping(groups: [List<Suspect>], suspects: [Suspect]) -> Bool {
  (every group in groups {
    every suspect in group { is_among(suspect, suspects) }
  })
    and every suspect in suspects {
      any group in groups { has_entry(group, suspect.entry) }
    }
}
