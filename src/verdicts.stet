// Decides which of one collector's records fit, which are in doubt and which are blamed.
import ./conflicts { Entry, can_both_be_right, rules_out }
import ./dates { Day }
import ./evidence {
  Objection, corroborate, examine, fits_on, is_corroborated, is_same_stop,
  more_witnesses_still_corroborate,
}
import ./speeds { Speeds }
import ./votes

pub type Verdict =
  | fits(Day)                  // It could be from this day.
  | in_doubt(List<Objection>)  // It's impossible, but the mistake may be in the other records.
  | blamed(List<Objection>)

// There's a verdict for each entry. The trusted entries are the ones that aren't blamed.
pub data Judgment { verdicts: List<Verdict>, trusted: List<Entry> }

pub fn judge(speeds: Speeds, entries: [Entry]) -> Judgment {
  claim result.verdicts.size == entries.size
  claim every witness in result.trusted { entries.has(witness) }
  claim every at, entry in entries {
    result.trusted.has(entry) == (result.verdicts[at] is not :blamed(_))
      and is_justified(speeds, result.trusted, entry, result.verdicts[at])
  }

  losers = votes.outvoted(speeds, entries)
  charges = confirmed_charges(speeds, entries, losers)
  trusted = entries.filter(entry => not charges.has(entry))
  prove every entry, _ in charges { is_corroborated(speeds, trusted, entry) } by {
    more_witnesses_still_corroborate(
      speeds,
      entries.filter(other => not losers.has(other)),
      trusted,
      entry,
    )
  }

  verdicts = entries.map(entry => verdict_on(speeds, trusted, entry, charges.get(entry)))
  Judgment { verdicts, trusted }
}

// A record may have been outvoted by some that lost a later round, which isn't enough for blame.
fn confirmed_charges(
  speeds: Speeds,
  entries: [Entry],
  losers: Set<Entry>,
) -> Map<Entry, List<Objection>> {
  claim every entry, _ in result {
    losers.has(entry)
      and is_corroborated(speeds, entries.filter(other => not losers.has(other)), entry)
  }

  winners = entries.filter(other => not losers.has(other))
  var charges = Map<Entry, List<Objection>>()
  for loser in losers {
    invariant every entry, _ in charges {
      losers.has(entry) and is_corroborated(speeds, winners, entry)
    }

    if corroborate(speeds, winners, loser) is some(cited) { charges[loser] = cited }
  }

  charges
}

fn verdict_on(speeds: Speeds, trusted: [Entry], entry: Entry, charge: List<Objection>?) -> Verdict {
  claim (result is :blamed(_)) == (charge is not none)
  claim if charge is none { is_justified(speeds, trusted, entry, result) }

  if charge is some(cited) { return :blamed(cited) }
  match examine(speeds, trusted, entry) {
    :possible(day) => :fits(day)
    :impossible(cited) => :in_doubt(cited)
  }
}

pub spec fn is_justified(speeds: Speeds, trusted: [Entry], entry: Entry, verdict: Verdict) -> Bool {
  match verdict {
    :fits(day) => fits_on(speeds, trusted, entry, day)
    :in_doubt(_) => every day in entry.days.first..=entry.days.last {
      any witness in trusted { rules_out(speeds, witness, entry, day) }
    }
    :blamed(_) => is_corroborated(speeds, trusted, entry)
  }
}

// If the collector could have made the journey, on the days in `diary`, nothing is reported.
pub proof fn a_possible_journey_passes(speeds: Speeds, entries: [Entry], diary: [Day], at: Size) {
  require diary.size == entries.size, at < entries.size
  require every i, entry in entries { entry.days.has(diary[i]) }
  require every i, entry in entries {
    can_both_be_right(speeds, entries[at], diary[at], entry, diary[i])
  }

  claim if judge(speeds, entries) returns judged { judged.verdicts[at] is :fits(_) }
}

// If a mistake in just one other record could explain the trouble, this one isn't blamed.
pub proof fn one_witness_is_not_enough(
  speeds: Speeds,
  entries: [Entry],
  at: Size,
  day: Day,
  rival: Entry,
) {
  require at < entries.size, entries[at].days.has(day)
  require every other in entries {
    is_same_stop(other, rival) or not rules_out(speeds, other, entries[at], day)
  }

  claim if judge(speeds, entries) returns judged { judged.verdicts[at] is not :blamed(_) }
}

// A record that can't be squared with another is reported, unless that other one is blamed.
pub proof fn no_clash_is_missed(speeds: Speeds, entries: [Entry], at: Size, other: Size) {
  require at < entries.size, other < entries.size
  require every day in entries[at].days.first..=entries[at].days.last {
    rules_out(speeds, entries[other], entries[at], day)
  }

  claim if judge(speeds, entries) returns judged {
    judged.verdicts[at] is not :fits(_) or judged.verdicts[other] is :blamed(_)
  }
}
