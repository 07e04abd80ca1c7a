// Proposes which records to blame. A wrong record usually clashes with many neighbors, each of
// which clashes with little else. The verdicts module checks the proposal before anyone is blamed.
import ./conflicts { Entry }
import ./dates { Span }
import ./evidence { Objection, objections }
import ./places { Place }
import ./speeds { Speeds }

// Blame takes at least this many stops, and this many times as many as are against each of them.
const margin = 2

// Works in rounds, worst first, since setting one record aside may clear its neighbors.
pub fn outvoted(speeds: Speeds, entries: [Entry]) -> Set<Entry> {
  var losers = Set<Entry>(), suspects = Set.of(entries).keys()
  loop {
    witnesses = entries.filter(entry => not losers.has(entry))
    var votes = Map<Entry, Int>()
    for suspect in suspects {
      against = fewest_stops(objections(speeds, witnesses, suspect), suspect.days)
      if against > 0 { votes[suspect] = against }
    }

    round = worst_outvoted(speeds, witnesses, votes)
    if round.is_empty() { return losers }
    losers.extend(round)
    suspects = votes.keys().filter(suspect => not losers.has(suspect))
  }
}

// Takes only those within the margin of the worst, so none of them is outvoted by another of them.
fn worst_outvoted(speeds: Speeds, witnesses: [Entry], votes: Map<Entry, Int>) -> List<Entry> {
  var worst = List<Entry>(), most = 0
  for suspect in votes.keys().sorted_by(suspect => -votes[suspect]) {
    against = votes[suspect]
    if against < margin or against * margin <= most { break }
    credible = objections(speeds, witnesses, suspect)
      .filter(objection => (votes.get(objection.witness) else 0) * margin <= against)
    if fewest_stops(credible, suspect.days) >= margin {
      worst.push(suspect)
      most = max(most, against)
    }
  }

  worst
}

// How many stops would have to be wrong for a record to be right, on the best of its days.
fn fewest_stops(raised: [Objection], days: Span) -> Int {
  var changes = List<(Int, Int, Int)>()  // A day, an objection, and 1 if it begins or -1 if it ends
  for at, objection in raised {
    changes.push((objection.days.first, at, 1))
    if objection.days.last < days.last { changes.push((objection.days.last + 1, at, -1)) }
  }

  changes.sort_by_int(change => change.0)
  var active = Map<(Span, Place?), Int>(), fewest = raised.size, today: Int = days.first
  for (day, at, step) in changes {
    if day > today { fewest = min(fewest, active.size) }
    today = day
    stop = (raised[at].witness.days, raised[at].witness.place)
    active.get_or_insert(stop, 0) += step
    if active[stop] == 0 { _ = active.swap_remove(stop) }
  }

  min(fewest, active.size)
}
