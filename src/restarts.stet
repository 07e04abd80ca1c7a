// Notices a collector who began numbering again, say each year. Their records then look out of
// order by the hundred, through no slip of the typist's.
import ./conflicts { Entry }
import ./speeds { Speeds }
import ./verdicts { Judgment }

// This many stops with wrong numbers may be plain slips, however they're arranged.
const few_stops = 10

// If `restart` names some records, the entries have lost their numbers, and were judged by travel.
pub data Judged { entries: List<Entry>, judgment: Judgment, restart: List<Size> }

pub fn judge(speeds: Speeds, entries: [Entry]) -> Judged {
  judgment = verdicts.judge(speeds, entries)
  stops = count_stops(entries)
  lost = stops - count_stops(judgment.trusted)
  run = longest_blamed_run(entries, judgment)

  // Slips are few and scattered. A restart gives one long run, or many short ones.
  if count_stops(run) > few_stops or (lost > few_stops and lost * 4 > stops) {
    unnumbered = entries.map(entry => Entry { ..entry, number: none })
    by_travel = verdicts.judge(speeds, unnumbered)
    if count_stops(by_travel.trusted) - count_stops(judgment.trusted) > few_stops {
      return Judged {
        entries: unnumbered,
        judgment: by_travel,
        restart: run.map(entry => entry.record),
      }
    }
  }

  Judged { entries, judgment, restart: [] }
}

// Only a numbered record with an exact date ends a run, since a vague one may belong outside it.
fn longest_blamed_run(entries: [Entry], judgment: Judgment) -> List<Entry> {
  // Within a date, the blamed come last, so that the order of the catalog's rows has no effect.
  by_date = List.filled_by(entries.size, at => at).sorted_by(at => {
    (entries[at].days.first, entries[at].days.last, judgment.verdicts[at] is :blamed(_))
  })

  var runs: List<List<Entry>> = [[]]
  for at in by_date {
    entry = entries[at]
    match judgment.verdicts[at] {
      :blamed(_) => runs[runs.size - 1].push(entry)
      :fits(_) if entry.number is not none and entry.days.first == entry.days.last => runs.push([])
      :fits(_) | :in_doubt(_) => {}
    }
  }

  runs.max_by(run => count_stops(run)) else panic("there's always a run")
}

fn count_stops(entries: [Entry]) -> Int {
  Set.of(entries.map(entry => (entry.days, entry.place))).size
}
