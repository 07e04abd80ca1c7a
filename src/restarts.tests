// The guess at a restart, and the hint about one. command/restarts.tests has the exact reports.
import random { Rng }
import ./aliases { Aliases }
import ./catalog
import ./evidence { Leeway }
import ./journeys { collector_named, draw_journey, draw_restarts, pick }
import ./model { Specimen, held_to, is_possible }
import ./printed { Printed }
import ./reviews { Review }
import ./samples { entry, steady }
import ./trials { Trial, check, draw_trial, trial_on }
import ./verdicts { Verdict }

// The catalog has one collector.
fn review_of(text: Str) -> Review {
  specimens = catalog.read(text, Aliases.empty())
  reviews.review(steady(100), [], specimens.records, specimens.collectors[0])
}

test "a long unbroken run of wrong numbers is a restart, and a short one is slips" {
  restarted = each(10, 11)
  var text = "id,collector,date,latitude,longitude,field_number\n"
  for year in 1801..=1900 { text.add("id,X,{year}-05-01,,,{year - 1800}\n") }
  for day in 1..=restarted { text.add("id,X,1901-05-{day},,,{day}\n") }
  reviewed = review_of(text)
  expect (reviewed.restart?.size else 0, reviewed.findings.size)
    == if restarted == 11 { (11, 0) } else { (0, 10) }
}

test "the order of two rows with one date and number doesn't decide whether there's a restart" {
  var text = "id,collector,date,latitude,longitude,field_number\n"
  for year in 1801..=1900 { text.add("id,X,{year}-05-01,,,{year - 1800}\n") }
  other_series = "id,X,1901-05-01,,,B1\n"
  is_first = each(true, false)
  if is_first { text.add(other_series) }
  for day in 1..=11 { text.add("id,X,1901-05-{day},1,0,{day}\n") }
  if not is_first { text.add(other_series) }
  expect review_of(text).restart?.size == 11
}

test "scattered dates in the wrong century are slips, and not a restart" {
  var text = "id,collector,date,latitude,longitude,field_number\n"
  for at in 0..120 {
    century = if at % 11 == 0 { 1900 } else { 1800 }
    text.add("id,X,{century + 80 + at / 12}-{at % 12 + 1}-15,,,{at + 1}\n")
  }

  reviewed = review_of(text)
  expect reviewed.restart is none
  expect reviewed.findings.size == 11 and reviewed.findings.all(finding => finding is :blame(_))
}

test "restarted numbers pass if the series column names their runs" (seed: u64) {
  var rng = random.new(seed)
  expect check(draw_restarts(edit rng, 0, true)).is_clean
}

test "numbers that all have a series are checked, however many are wrong" (seed: u64) {
  var rng = random.new(seed)
  var specimens = draw_restarts(edit rng, 0, false)
  (share, runs) = (pick(edit rng, [0.0, 0.2, 0.5]), pick(edit rng, [1, 1, 2]))
  for edit specimen in specimens {
    if edit specimen.date is some(date) and rng.chance(share) { date.start.year += 5 }
    if rng.chance(0.05) {
      specimen = Specimen { ..specimen, digits: "lost", ending: "" }
    }

    // Without a usable date and number, a record needs no series. Nor does another collector's.
    if specimen.sighting()?.number is not none { specimen.series = "book {rng.below(runs)}" }
  }

  specimens.append(draw_journey(edit rng, 1, 3))
  shown = printed.read(check(specimens).text)
  expect shown.restarted.is_empty()
  expect_no_clash_to_pass(specimens, shown)
}

test "the drawn catalogs fall on both sides of the guess at restarts" {
  var noticed = 0
  for seed in 0..20 {
    var rng = random.new(seed)
    noticed += printed.read(check(draw_restarts(edit rng, 0, false)).text).restarted.size
  }

  expect 5 <= noticed <= 15
}

test "years that are a lifetime off are never taken for a restart" (seed: u64) {
  var rng = random.new(seed)
  var specimens = draw_journey(edit rng, 0, 70)
  for edit specimen in specimens {
    if edit specimen.date is some(date) and date.end is none and rng.chance(0.25) {
      date.start.year += pick(edit rng, [-500, -100, 90, 100, 100, 6000])
    }
  }

  shown = printed.read(check(specimens).text)
  expect shown.restarted.is_empty()
  expect_no_clash_to_pass(specimens, shown)
}

fn expect_no_clash_to_pass(specimens: [Specimen], shown: Printed) {
  sightings = specimens.filter_map(specimen => specimen.sighting())
  passed = sightings.filter(one => not shown.blamed.has(one.id) and not shown.doubted.has(one.id))
  expect passed.all(sighting => is_possible(passed, sighting))
}

// Entries whose dates overlap in every way. Their verdicts are drawn too.
fn draw_judged(edit rng: Rng) -> List<(Entry, Verdict)> {
  lengths = pick(edit rng, [[0, 0, 0, 0], [0, 0, 2, 9], [1, 2, 2, 30]])
  List.filled_by(rng.between(1, 20), record => {
    first = rng.below(30)
    number: Int? = if rng.chance(0.8) { 1 } else { none }
    drawn = Entry { ..entry(first, first + pick(edit rng, lengths), rng.below(2), number), record }
    verdict: Verdict = match rng.below(7) {
      0 => :in_doubt([])
      1 | 2 => :fits(Leeway { days: drawn.days, limits: [] })
      else => :blamed([])
    }

    (drawn, verdict)
  })
}

// Written from the rule's words. An exact date also parts a record of its day from earlier ones.
fn is_unbroken(run: [Entry], fitting: [Entry]) -> Bool {
  not fitting.any(
    other => other.number is not none and run.any(a => run.any(b => {
      (a.days.last < other.days.first and other.days.last < b.days.first)
        or (other.days.size() == 1 and a.days.first < other.days.first <= b.days.first)
    }))
  )
}

test "the run that's found is unbroken, however exact the dates, and none is longer" (seed: u64) {
  var rng = random.new(seed)
  judged = draw_judged(edit rng)
  fitting = judged.filter(pair => pair.1 is :fits(_)).map(pair => pair.0)
  blamed = judged
    .filter(pair => pair.1 is :blamed(_))
    .map(pair => pair.0)
    .sorted_by(one => (one.days.first, one.days.last))
  var most = 0
  for start in 0..blamed.size {
    for end in start..=blamed.size {
      run = blamed[start..end]
      if is_unbroken(run, fitting) { most = max(most, count_stops(run)) }
    }
  }

  judgment = Judgment {
    entries: judged.map(pair => pair.0),
    verdicts: judged.map(pair => pair.1),
    trusted: [],
  }

  found = longest_blamed_run(judgment, Career { first: 0, last: 99 })
  expect found.all(one => blamed.has(one)) and is_unbroken(found, fitting)
  expect count_stops(found) == most
}

const hint =
  "If this collector started the field numbers again, name each run of them in a series column."

// For each collector's part of the report, expects the hint just if all of its conditions hold.
// Returns which of them did.
fn expect_hints(trial: Trial) -> List<[Bool; 4]> {
  var found = List<[Bool; 4]>()
  Trial { specimens, stints, ticked, after, .. } = trial
  for (name, body) in printed.sections(after.text) {
    shown = printed.read(body)
    is_guess_on = specimens.any(specimen => {
      specimen.series.is_empty()
        and specimen.sighting() is some(one)
        and one.collector == collector_named(name)
        and one.number is not none
        and held_to(stints, one) is not none
    })

    conditions = [
      is_guess_on,
      not body.contains("probably started them again"),
      shown.blamed.union(shown.doubted).difference(ticked).size > 10,
      body.contains(" field number than ") or body.contains(" and field numbers allow "),
    ]
    is_due = conditions.all(holds => holds)
    expect body.starts_with("{hint}\n\n") == is_due and body.count(hint) <= Int(is_due)
    found.push(conditions)
  }

  found
}

// Half of these have restarts, which a series for all or nearly all of the records doesn't name.
fn draw_hint_trial(seed: u64) -> Trial {
  var rng = random.new(seed)
  if rng.chance(0.5) { return draw_trial(seed, 12, [0.0, 0.1, 0.5]) }
  var specimens = draw_restarts(edit rng, 0, false)
  share = pick(edit rng, [0.0, 0.98, 1.0])
  for edit specimen in specimens {
    if rng.chance(share) { specimen.series = "A" }
  }

  trial_on(edit rng, specimens, [0.0, 0.1, 0.5])
}

test "the hint about a restart is given just when it's due" (seed: u64) {
  _ = expect_hints(draw_hint_trial(seed))
}

test "the drawn catalogs get that hint, and miss it for want of each condition" {
  var found = Set<[Bool; 4]>()
  for seed in 0..150 { found.extend(expect_hints(draw_hint_trial(u64(seed)))) }

  expect found.has([true, true, true, true])
  expect found.has([false, true, true, true])
  expect found.has([true, true, false, true])
  expect found.has([true, true, true, false])
}
