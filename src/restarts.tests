import random { Rng }
import ./evidence { Leeway }
import ./journeys { pick }
import ./samples { entry }
import ./verdicts { Verdict }

// Entries whose dates overlap in every way. Their verdicts are drawn too.
fn draw_judged(edit rng: Rng) -> List<(Entry, Verdict)> {
  lengths = pick(edit rng, [[0, 0, 0, 0], [0, 0, 2, 9], [1, 2, 2, 30]])
  List.filled_by(rng.between(1, 20), record => {
    first = rng.below(30)
    number: Int? = if rng.chance(0.8) { 1 } else { none }
    drawn = Entry { ..entry(first, first + pick(edit rng, lengths), rng.below(2), number), record }
    verdict: Verdict = match rng.below(7) {
      0 => :in_doubt([])
      1 | 2 => :fits(Leeway { days: drawn.days, limits: [] })
      else => :blamed([])
    }

    (drawn, verdict)
  })
}

// Written from the rule's words. An exact date also parts a record of its day from earlier ones.
fn is_unbroken(run: [Entry], fitting: [Entry]) -> Bool {
  not fitting.any(
    other => other.number is not none and run.any(a => run.any(b => {
      (a.days.last < other.days.first and other.days.last < b.days.first)
        or (other.days.size() == 1 and a.days.first < other.days.first <= b.days.first)
    }))
  )
}

test "the run that's found is unbroken, however exact the dates, and none is longer" (seed: u64) {
  var rng = random.new(seed)
  judged = draw_judged(edit rng)
  fitting = judged.filter(pair => pair.1 is :fits(_)).map(pair => pair.0)
  blamed = judged
    .filter(pair => pair.1 is :blamed(_))
    .map(pair => pair.0)
    .sorted_by(one => (one.days.first, one.days.last))
  var most = 0
  for start in 0..blamed.size {
    for end in start..=blamed.size {
      run = blamed[start..end]
      if is_unbroken(run, fitting) { most = max(most, count_stops(run)) }
    }
  }

  judgment = Judgment { verdicts: judged.map(pair => pair.1), trusted: [] }
  found = longest_blamed_run(judged.map(pair => pair.0), judgment, Career { first: 0, last: 99 })
  expect found.all(one => blamed.has(one)) and is_unbroken(found, fitting)
  expect count_stops(found) == most
}
