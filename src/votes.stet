// Proposes which records to blame. A wrong record usually clashes with many neighbors, each of
// which clashes with little else. The verdicts module checks the proposal before anyone is blamed.
part proofs/votes

import ./conflicts { Entry, Stop, agrees_with_itself }
import ./dates { Span }
import ./evidence { Objection, is_corroborated, more_witnesses_still_corroborate, objections }
import ./speeds { Speeds }

// Blame takes at least this many stops, and this many times as many as are against each of them.
const margin = 2

// It's the only record that has two stops against each of its days.
pub spec fn is_lone_outlier(speeds: Speeds, entries: [Entry], entry: Entry) -> Bool {
  entries.has(entry) and is_corroborated(speeds, entries, entry) and every other in entries {
    other == entry or not is_corroborated(speeds, entries, other)
  }
}

// Works in rounds, worst first, since setting one record aside may clear its neighbors.
pub fn outvoted(speeds: Speeds, entries: [Entry]) -> Set<Entry> {
  claim every loser in result {
    entries.has(loser) and is_corroborated(speeds, entries, loser)
  }

  claim every entry in entries {
    if is_lone_outlier(speeds, entries, entry) { result.has(entry) }
  }

  var losers = Set<Entry>(), suspects = Set.of(entries).keys()
  loop {
    invariant every suspect in suspects { entries.has(suspect) }
    invariant every loser in losers {
      entries.has(loser) and is_corroborated(speeds, entries, loser)
    }

    // A lone outlier loses in the first round.
    invariant every entry in entries {
      if is_lone_outlier(speeds, entries, entry) {
        losers.has(entry) or (losers.is_empty() and suspects.has(entry))
      }
    }

    witnesses = entries.filter(entry => not losers.has(entry))
    votes = count_votes(speeds, witnesses, suspects)
    round = worst_outvoted(speeds, witnesses, votes)
    prove every suspect, against in votes {
      if against >= 2 { is_corroborated(speeds, entries, suspect) }
    } by {
      more_witnesses_still_corroborate(speeds, witnesses, entries, suspect)
    }

    prove every entry in entries {
      if is_lone_outlier(speeds, entries, entry) and losers.is_empty() { round.has(entry) }
    } by {
      more_witnesses_still_corroborate(speeds, entries, witnesses, entry)
      prove stands_alone(votes, entry)
    }

    if round.is_empty() { return losers }
    losers.extend(round)
    suspects = votes.keys().filter(suspect => not losers.has(suspect))
  }
}

// Leaves out the suspects that nothing is against.
fn count_votes(speeds: Speeds, witnesses: [Entry], suspects: [Entry]) -> Map<Entry, Int> {
  claim every suspect, against in result {
    suspects.has(suspect) and (against >= 2) == is_corroborated(speeds, witnesses, suspect)
  }

  claim every suspect in suspects {
    if is_corroborated(speeds, witnesses, suspect) { result.has(suspect) }
  }

  var votes = Map<Entry, Int>()
  for suspect in suspects {
    against = stops_against(speeds, witnesses, suspect)
    if against > 0 { votes[suspect] = against }
  }

  votes
}

fn stops_against(speeds: Speeds, witnesses: [Entry], suspect: Entry) -> Int {
  claim (result >= 2) == is_corroborated(speeds, witnesses, suspect)

  raised = objections(speeds, witnesses, suspect)
  fewest_stops(raised, suspect.days)
}

// No other record has as many as two stops against it.
spec fn stands_alone(votes: Map<Entry, Int>, entry: Entry) -> Bool {
  votes.has(entry) and every other, against in votes { (against >= 2) == (other == entry) }
}

// Takes only those within the margin of the worst, so none of them is outvoted by another of them.
fn worst_outvoted(speeds: Speeds, witnesses: [Entry], votes: Map<Entry, Int>) -> List<Entry> {
  claim every suspect in result { votes.get(suspect) is some(against) and against >= 2 }
  claim every suspect, _ in votes {
    if stands_alone(votes, suspect) and is_corroborated(speeds, witnesses, suspect) {
      result.has(suspect)
    }
  }

  var worst = List<Entry>(), most = 0
  ranking = votes.keys().sorted_by(suspect => -votes[suspect])
  prove every suspect, _ in votes {
    if stands_alone(votes, suspect) { ranking[0] == suspect }
  }

  for done, suspect in ranking {
    invariant if done == 0 { most == 0 }
    invariant if done > 0
        and stands_alone(votes, ranking[0])
        and is_corroborated(speeds, witnesses, ranking[0]) {
      worst.has(ranking[0])
    }

    against = votes[suspect]
    if against < margin or against * margin <= most { break }
    if is_outvoted(speeds, witnesses, votes, suspect) {
      worst.push(suspect)
      most = max(most, against)
    }
  }

  worst
}

// A witness only counts if it has far fewer stops against it than the suspect has.
fn is_outvoted(speeds: Speeds, witnesses: [Entry], votes: Map<Entry, Int>, suspect: Entry) -> Bool {
  claim if stands_alone(votes, suspect) and is_corroborated(speeds, witnesses, suspect) { result }

  against = votes[suspect]
  raised = objections(speeds, witnesses, suspect)
  credible = raised.filter(objection => (votes.get(objection.witness) else 0) * margin <= against)
  proof agrees_with_itself(speeds, suspect)
  prove every objection in raised { objection.witness != suspect }

  fewest_stops(credible, suspect.days) >= margin
}

// A day, an objection, and 1 if it begins or -1 if it ends
type Change = (Int, Int, Int)

// At least two different stops object to the day.
spec fn is_contested(raised: [Objection], day: Int) -> Bool {
  any a in raised {
    any b in raised {
      a.days.has(day) and b.days.has(day) and a.witness.stop() != b.witness.stop()
    }
  }
}

// How many stops would have to be wrong for a record to be right, on the best of its days.
fn fewest_stops(raised: [Objection], days: Span) -> Int {
  proved require every objection in raised { days.has(objection.days.first) }
  claim (result >= 2) == every day in days.first..=days.last { is_contested(raised, day) }

  changes = changes_in(raised, days)
  var active = Map<Stop, Int>(), fewest = raised.size, today: Int = days.first
  for done, (day, at, step) in changes {
    invariant days.has(today)
    invariant every i, change in changes {
      if i < done { change.0 <= today } else { change.0 >= today }
    }

    invariant tallies(active, raised, changes[..done])

    // `fewest` accounts for the days before today.
    invariant (fewest >= 2)
      == (raised.size >= 2 and every past in days.first..today { is_contested(raised, past) })

    if day > today {
      // Nothing changes between today and `day`, so one count serves for all of those days.
      prove every open in today..day { (active.size >= 2) == is_contested(raised, open) } by {
        size_shows_contest(active, raised, days, changes, done, open)
      }

      fewest = min(fewest, active.size)
    }

    today = day
    stop = raised[at].witness.stop()
    active.get_or_insert(stop, 0) += step
    if active[stop] == 0 { _ = active.swap_remove(stop) }
  }

  prove every open in today..=days.last { (active.size >= 2) == is_contested(raised, open) } by {
    size_shows_contest(active, raised, days, changes, changes.size, open)
  }

  min(fewest, active.size)
}

// When each objection begins and ends, in order of date.
fn changes_in(raised: [Objection], days: Span) -> List<Change> {
  proved require every objection in raised { days.has(objection.days.first) }
  claim every change in result { days.has(change.0) and 0 <= change.1 < raised.size }
  claim every i in 0..result.size {
    every j in i..result.size { result[i].0 <= result[j].0 }
  }

  claim adds_up(raised, days, result)

  var changes = List<Change>()
  for at, objection in raised {
    invariant every stop: Stop, day: Int {
      if days.has(day) {
        net_by(raised, changes, stop, day) == open_on(raised[..at], stop, day)
      }
    }

    changes.push((objection.days.first, at, 1))
    if objection.days.last < days.last { changes.push((objection.days.last + 1, at, -1)) }
  }

  changes.sort_by_int(change => change.0)
  changes
}
