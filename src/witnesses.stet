// Chooses the records that a correction has to fit.
import ./conflicts { Entry, Stop }
import ./corrections { Context, PartialDate, is_partial, lists_partial_dates }
import ./dates { Span }
import ./evidence { examine, fits_on_both_ends, has_a_day, is_shown_impossible }
import ./speeds { Speeds }
import ./verdicts { Judgment, Verdict, is_fair }

// A correction is checked against every record but the blamed, and those in doubt at the suspect's
// own stop, which may share its slip.
pub spec fn witnesses_for(judgment: Judgment, own_stop: Stop?) -> [Entry] {
  witnesses_among(judgment, own_stop, judgment.entries.size)
}

spec fn witnesses_among(judgment: Judgment, own_stop: Stop?, count: Int) -> [Entry] {
  claim every entry in result {
    any at in 0..count {
      judgment.entries.get(at) == entry and is_witness(judgment, own_stop, at)
    }
  }

  claim every at in 0..count {
    if is_witness(judgment, own_stop, at) { result.has(judgment.entries[at]) }
  }

  if count <= 0 { return [] }
  earlier = witnesses_among(judgment, own_stop, count - 1)
  if is_witness(judgment, own_stop, count - 1) {
    earlier + [judgment.entries[count - 1]]
  } else {
    earlier
  }
}

spec fn is_witness(judgment: Judgment, own_stop: Stop?, at: Int) -> Bool {
  some(entry) = judgment.entries.get(at) else return false
  verdict = judgment.verdicts.get(at)
  verdict is some(:fits(_)) or (verdict is some(:in_doubt(_)) and own_stop != entry.stop())
}

// `own_stop` is none for a repair, or for a record with no covered day.
pub fn context_for(speeds: Speeds, judgment: Judgment, own_stop: Stop?) -> Context {
  proved require is_fair(speeds, judgment)
  claim result.witnesses == witnesses_for(judgment, own_stop)
  claim lists_partial_dates(speeds, result.witnesses, result.partial_dates)

  witnesses = pick_witnesses(judgment, own_stop)
  partial_dates = possible_partial_dates(speeds, judgment, own_stop, witnesses)
  Context { witnesses, partial_dates }
}

fn pick_witnesses(judgment: Judgment, own_stop: Stop?) -> List<Entry> {
  claim result == witnesses_for(judgment, own_stop)

  var witnesses = List<Entry>()
  for at, entry in judgment.entries {
    match judgment.verdicts[at] {
      :fits(_) => witnesses.push(entry)
      :in_doubt(_) => if own_stop != entry.stop() { witnesses.push(entry) }
      :blamed(_) => {}
    }
  }

  witnesses
}

fn possible_partial_dates(
  speeds: Speeds,
  judgment: Judgment,
  own_stop: Stop?,
  witnesses: [Entry],
) -> List<PartialDate> {
  proved require is_fair(speeds, judgment), witnesses == witnesses_for(judgment, own_stop)
  claim lists_partial_dates(speeds, witnesses, result)

  prove every witness in judgment.trusted { witnesses.has(witness) or own_stop == witness.stop() }

  var found = List<PartialDate>()
  for at, entry in judgment.entries {
    invariant every partial in found {
      witnesses.has(partial.entry)
        and is_partial(partial.entry)
        and fits_on_both_ends(speeds, witnesses, partial.entry, partial.free_days)
    }

    invariant every done in 0..at {
      if is_witness(judgment, own_stop, done)
          and is_partial(judgment.entries[done])
          and has_a_day(speeds, witnesses, judgment.entries[done]) {
        any partial in found { partial.entry == judgment.entries[done] }
      }
    }

    if entry.days.first == entry.days.last { continue }

    // If the suspect's stop had no part in ruling it out, all that did are still witnesses.
    prove if judgment.verdicts[at] is :in_doubt(cited)
        and every objection in cited { own_stop != objection.witness.stop() } {
      is_shown_impossible(speeds, witnesses, entry, cited)
    }

    free_days = days_left(speeds, witnesses, own_stop, entry, judgment.verdicts[at]) else continue
    found.push(PartialDate { entry, free_days })
  }

  found
}

// An early and a late day that the witnesses leave the entry, if it's one of them and has any. The
// verdict already says, unless it rests on a record at the suspect's stop.
fn days_left(
  speeds: Speeds,
  witnesses: [Entry],
  own_stop: Stop?,
  entry: Entry,
  verdict: Verdict,
) -> Span? {
  match verdict {
    // It may have more days, and finding them now spares each correction a search.
    :fits(leeway) => if leeway.limits.any(limit => own_stop == limit.stop())
        and examine(speeds, witnesses, entry) is :possible(wider) {
      wider.days
    } else {
      leeway.days
    }

    // It may have a day again, now that the suspect's stop is left out.
    :in_doubt(cited) => if own_stop != entry.stop()
        and cited.any(objection => own_stop == objection.witness.stop())
        and examine(speeds, witnesses, entry) is :possible(leeway) {
      leeway.days
    } else {
      none
    }
    :blamed(_) => none
  }
}
