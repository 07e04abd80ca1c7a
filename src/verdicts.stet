// Decides which of one collector's records fit, which are in doubt and which are blamed.
import ./conflicts { Entry, can_both_be_right, rules_out }
import ./dates { Day }
import ./evidence {
  Leeway, Objection, corroborate, examine, fits_on_both_ends, is_corroborated, is_shown_impossible,
  more_witnesses_still_show, others_still_corroborate,
}
import ./speeds { Speeds }
import ./votes { is_lone_outlier }

pub type Verdict =
  | fits(Leeway)
  | in_doubt(List<Objection>)  // It's impossible, but the mistake may be in the other records.
  | blamed(List<Objection>)

// There's a verdict for each entry. The trusted entries are the ones that aren't blamed.
pub data Judgment { entries: List<Entry>, verdicts: List<Verdict>, trusted: List<Entry> }

// Each verdict is justified by the records that aren't blamed.
pub spec fn is_fair(speeds: Speeds, judgment: Judgment) -> Bool {
  Judgment { entries, verdicts, trusted } = judgment
  verdicts.size == entries.size
    and (every witness in trusted { entries.has(witness) })
    and every at, entry in entries {
      trusted.has(entry) == (verdicts[at] is not :blamed(_))
        and is_justified(speeds, trusted, entry, verdicts[at])
    }
}

pub fn judge(speeds: Speeds, entries: [Entry]) -> Judgment {
  claim result.entries == entries and is_fair(speeds, result)
  claim every at, entry in entries {
    if is_lone_outlier(speeds, entries, entry) { result.verdicts[at] is :blamed(_) }
  }

  losers = votes.outvoted(speeds, entries)
  charges = confirmed_charges(speeds, entries, losers)
  trusted = entries.filter(entry => not charges.has(entry))
  spec winners = entries.filter(other => not losers.has(other))
  prove every entry, cited in charges { is_proved_against(speeds, trusted, entry, cited) } by {
    more_witnesses_still_show(speeds, winners, trusted, entry, cited)
  }

  prove every entry in entries {
    if is_lone_outlier(speeds, entries, entry) { charges.has(entry) }
  } by {
    others_still_corroborate(speeds, entries, winners, entry)
  }

  verdicts = entries.map(entry => verdict_on(speeds, trusted, entry, charges.get(entry)))
  Judgment { entries, verdicts, trusted }
}

// A record may have been outvoted by some that lost a later round, which isn't enough for blame.
fn confirmed_charges(
  speeds: Speeds,
  entries: [Entry],
  losers: Set<Entry>,
) -> Map<Entry, List<Objection>> {
  claim every entry, cited in result {
    losers.has(entry)
      and is_proved_against(speeds, entries.filter(other => not losers.has(other)), entry, cited)
  }

  claim every loser in losers {
    if is_corroborated(speeds, entries.filter(other => not losers.has(other)), loser) {
      result.has(loser)
    }
  }

  winners = entries.filter(other => not losers.has(other))
  var charges = Map<Entry, List<Objection>>()
  for loser in losers {
    invariant every entry, cited in charges {
      losers.has(entry) and is_proved_against(speeds, winners, entry, cited)
    }

    invariant every entry in losers {
      if not _rest.has(entry) and is_corroborated(speeds, winners, entry) { charges.has(entry) }
    }

    if corroborate(speeds, winners, loser) is some(cited) {
      prove is_proved_against(speeds, winners, loser, cited)
      charges[loser] = cited
    }
  }

  charges
}

fn verdict_on(speeds: Speeds, trusted: [Entry], entry: Entry, charge: List<Objection>?) -> Verdict {
  claim (result is :blamed(_)) == (charge is not none)
  claim if charge is none
      or (charge is some(cited) and is_proved_against(speeds, trusted, entry, cited)) {
    is_justified(speeds, trusted, entry, result)
  }

  if charge is some(cited) { return :blamed(cited) }
  match examine(speeds, trusted, entry) {
    :possible(leeway) => :fits(leeway)
    :impossible(cited) => :in_doubt(cited)
  }
}

pub spec fn is_justified(speeds: Speeds, trusted: [Entry], entry: Entry, verdict: Verdict) -> Bool {
  match verdict {
    :fits(leeway) => fits_on_both_ends(speeds, trusted, entry, leeway.days)
    :in_doubt(cited) => is_shown_impossible(speeds, trusted, entry, cited)
    :blamed(cited) => is_proved_against(speeds, trusted, entry, cited)
  }
}

spec fn is_proved_against(
  speeds: Speeds,
  trusted: [Entry],
  entry: Entry,
  cited: [Objection],
) -> Bool {
  opaque
  is_corroborated(speeds, trusted, entry) and is_shown_impossible(speeds, trusted, entry, cited)
}

// A record is only called impossible if each of its days is ruled out by a trusted record.
pub proof fn no_day_is_left(
  speeds: Speeds,
  trusted: [Entry],
  entry: Entry,
  verdict: Verdict,
  day: Day,
) {
  require is_justified(speeds, trusted, entry, verdict),
    verdict is not :fits(_),
    entry.days.has(day)
  claim any witness in trusted { rules_out(speeds, witness, entry, day) }
}

// If the collector could have made the journey, on the days in `diary`, nothing is reported.
pub proof fn a_possible_journey_passes(speeds: Speeds, entries: [Entry], diary: [Day], at: Size) {
  require diary.size == entries.size, at < entries.size
  require every i, entry in entries { entry.days.has(diary[i]) }
  require every i, entry in entries {
    can_both_be_right(speeds, entries[at], diary[at], entry, diary[i])
  }

  claim if judge(speeds, entries) returns judgment { judgment.verdicts[at] is :fits(_) }

  if judge(speeds, entries) returns judgment and judgment.verdicts[at] is not :fits(_) {
    no_day_is_left(speeds, judgment.trusted, entries[at], judgment.verdicts[at], diary[at])
  }
}

// If the journey is possible but for one record, and two stops rule out each of that one's days,
// then it's blamed and all of the others pass.
pub proof fn a_lone_slip_is_blamed(
  speeds: Speeds,
  entries: [Entry],
  diary: [Day],
  slipped: Size,
  at: Size,
) {
  require diary.size == entries.size, slipped < entries.size, at < entries.size
  require is_corroborated(speeds, entries, entries[slipped])
  require every i, a in entries {
    a.days.has(diary[i]) and every j, b in entries {
      i == slipped or j == slipped or can_both_be_right(speeds, a, diary[i], b, diary[j])
    }
  }

  claim if judge(speeds, entries) returns judgment {
    if at == slipped {
      judgment.verdicts[at] is :blamed(_)
    } else {
      judgment.verdicts[at] is :fits(_)
    }
  }

  // On its true day, any other record has at most the slipped one against it.
  prove every i, a in entries { i == slipped or not is_corroborated(speeds, entries, a) }

  if judge(speeds, entries) returns judgment
      and at != slipped
      and judgment.verdicts[at] is not :fits(_) {
    no_day_is_left(speeds, judgment.trusted, entries[at], judgment.verdicts[at], diary[at])
  }
}

// If a mistake in just one other record could explain the trouble, this one isn't blamed.
pub proof fn one_witness_is_not_enough(
  speeds: Speeds,
  entries: [Entry],
  at: Size,
  day: Day,
  rival: Entry,
) {
  require at < entries.size, entries[at].days.has(day)
  require every other in entries {
    other.stop() == rival.stop() or not rules_out(speeds, other, entries[at], day)
  }

  claim if judge(speeds, entries) returns judgment { judgment.verdicts[at] is not :blamed(_) }

  if judge(speeds, entries) returns judgment {
    // Without this step, the proof takes a long search.
    prove not evidence.is_ruled_out_twice(speeds, judgment.trusted, entries[at], day)
  }
}

// A record that can't be squared with another is reported, unless that other one is blamed.
pub proof fn no_clash_is_missed(speeds: Speeds, entries: [Entry], at: Size, other: Size) {
  require at < entries.size, other < entries.size
  require every day in entries[at].days.first..=entries[at].days.last {
    rules_out(speeds, entries[other], entries[at], day)
  }

  claim if judge(speeds, entries) returns judgment {
    judgment.verdicts[at] is not :fits(_) or judgment.verdicts[other] is :blamed(_)
  }
}
