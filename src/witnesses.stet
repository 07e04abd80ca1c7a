// Chooses the records that a correction has to fit.
import ./conflicts { Entry, Stop }
import ./corrections { Context, is_partial, is_settled }
import ./dates { Span }
import ./evidence { examine, fits_on_both_ends, has_a_day, is_shown_impossible }
import ./speeds { Speeds }
import ./verdicts { Judgment, is_fair }

// A correction is checked against every record but the blamed, and those in doubt at the suspect's
// own stop, which may share its slip.
pub spec fn witnesses_for(judgment: Judgment, own_stop: Stop?) -> [Entry] {
  witnesses_among(judgment, own_stop, judgment.entries.size)
}

spec fn witnesses_among(judgment: Judgment, own_stop: Stop?, count: Int) -> [Entry] {
  claim every entry in result {
    any at in 0..count {
      judgment.entries.get(at) == entry and is_witness(judgment, own_stop, at)
    }
  }

  claim every at in 0..count {
    if is_witness(judgment, own_stop, at) { result.has(judgment.entries[at]) }
  }

  if count <= 0 { return [] }
  earlier = witnesses_among(judgment, own_stop, count - 1)
  if is_witness(judgment, own_stop, count - 1) {
    earlier + [judgment.entries[count - 1]]
  } else {
    earlier
  }
}

spec fn is_witness(judgment: Judgment, own_stop: Stop?, at: Int) -> Bool {
  some(entry) = judgment.entries.get(at) else return false
  verdict = judgment.verdicts.get(at)
  verdict is some(:fits(_)) or (verdict is some(:in_doubt(_)) and own_stop != entry.stop())
}

pub fn context_for(speeds: Speeds, judgment: Judgment, own_stop: Stop?) -> Context {
  proved require is_fair(speeds, judgment)
  claim result.witnesses == witnesses_for(judgment, own_stop)
  claim is_settled(speeds, result)

  var witnesses = List<Entry>()
  for at, entry in judgment.entries {
    invariant witnesses == witnesses_among(judgment, own_stop, at)

    match judgment.verdicts[at] {
      :fits(_) => witnesses.push(entry)
      :in_doubt(_) => if own_stop != entry.stop() { witnesses.push(entry) }
      :blamed(_) => {}
    }
  }

  prove every witness in judgment.trusted { witnesses.has(witness) or own_stop == witness.stop() }

  var settled = List<(Entry, Span)>()
  for at, entry in judgment.entries {
    invariant every pair in settled {
      witnesses.has(pair.0)
        and is_partial(pair.0)
        and fits_on_both_ends(speeds, witnesses, pair.0, pair.1)
    }

    invariant every done in 0..at {
      if is_witness(judgment, own_stop, done)
          and is_partial(judgment.entries[done])
          and has_a_day(speeds, witnesses, judgment.entries[done]) {
        any pair in settled { pair.0 == judgment.entries[done] }
      }
    }

    if entry.days.first == entry.days.last { continue }
    match judgment.verdicts[at] {
      // It may have more days, and finding them now spares each correction a search.
      :fits(leeway) => if leeway.limits.any(limit => own_stop == limit.stop())
          and examine(speeds, witnesses, entry) is :possible(wider) {
        settled.push((entry, wider.days))
      } else {
        settled.push((entry, leeway.days))
      }

      // It may have a day again, now that the suspect's stop is left out.
      :in_doubt(cited) => if cited.any(objection => own_stop == objection.witness.stop()) {
        if own_stop != entry.stop() and examine(speeds, witnesses, entry) is :possible(leeway) {
          settled.push((entry, leeway.days))
        }
      } else {
        // All of the records that ruled it out are still witnesses.
        prove is_shown_impossible(speeds, witnesses, entry, cited)
      }
      :blamed(_) => {}
    }
  }

  Context { witnesses, settled }
}
