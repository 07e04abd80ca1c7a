import ./aliases { Aliases }
import ./catalog { Label }
import ./samples { DateSketch, Sketch, catalog_of, small_world_speeds, steady }

// The collector also has records from the first and last days that there are, and from `others`.
// They're all at one place and have no numbers, so every date fits.
fn corrections_for(
  date: Str,
  others: [Str] = [],
  periods: [Period] = [],
) -> (Record, List<Correction>) {
  var lines = "id,X,{date},1,2,13\nid,X,0001-01-01,1,2,\nid,X,9999-12-31,1,2,\n"
  for other in others { lines.add("id,X,{other},1,2,\n") }
  records = catalog.read(
    "id,collector,date,latitude,longitude,field_number\n{lines}",
    Aliases.empty(),
  ).records
  context = Context {
    witnesses: records[1..].filter_map(record => record.entry()),
    partial_dates: [],
  }

  is_uncovered = records[0].entry() is some(own) and narrow(periods, own) is none
  (records[0], find(steady(5000), periods, context, records[0], is_uncovered))
}

fn is_offered(typed: Str, corrected: Str) -> Bool {
  corrections_for(typed).1.any(correction => correction.candidate.text() == corrected)
}

test is_offered {
  "1893-06-02/1893-06-04", "1893-05-02/1893-06-04" => true   // 31 days more
  "1893-02-03/1893-03-05", "1893-03-02/1893-05-03" => false  // 32 days more
  "1893-12-28/1893-06-28", "1893-12-28/1894-06-28" => true   // 183 days
  "1893-12-28/1893-06-29", "1893-12-28/1894-06-29" => false  // 184 days
  "1893-06-02/1893-06-04", "1893-04-02/1893-04-04" => true
  "1893-06-02/1893-06-04", "1893-04-02/1893-05-04" => false  // Two slips
  "1893-05-28/1893-06-04", "1893-06-28/1893-07-04" => false
  "1893-06-13/1893-06-14", "1893-06-18/1893-06-19" => false
}

fn days_in(label: Label) -> Int? { label.date?.days().map(days => days.last - days.first + 1) }

test "a range is offered just the corrections that keep it short" (sketch: DateSketch) {
  (record, found) = corrections_for(sketch.typed().text())
  most = days_in(record.label).map(days => days + 31) else 183
  expected = slips.candidates(record.label).filter(candidate => {
    days_in(candidate.label) is some(days) and (sketch.typed().end is none or days <= most)
  })

  expect Set.of(found.map(correction => correction.candidate)) == Set.of(expected)
}

test "only a range's corrections are ordered by their days" (
  sketch: DateSketch,
  other: DateSketch,
) {
  (record, found) = corrections_for(sketch.typed().text(), [other.typed().text()])
  tried = slips.candidates(record.label)
  ranks = found.map(correction => {
    days = if sketch.typed().end is none {
      0
    } else {
      days_in(correction.candidate.label) else panic("it has a date")
    }

    (
      not correction.is_borne_out(),
      days,
      correction.mean_km(),
      tried.find(correction.candidate) else panic("it was tried"),
    )
  })

  expect ranks.is_sorted()
}

test "periods only take corrections away, since a range is measured as it's written" (
  sketch: DateSketch,
) {
  // One day of each month is covered, so that every range would be short if only those counted.
  var periods = List<Period>()
  for year in 1892..=1905 {
    for month in 1..=12 {
      days = dates.parse("{year}-{month}-15")?.days() else panic("it's a date")
      periods.push(Period { days, days_text: "", area: none })
    }
  }

  typed = sketch.typed().text()
  expected = corrections_for(typed).1.map(correction => correction.candidate).filter(candidate => {
    candidate.label.date?.days() is some(days) and periods.any(one => days.has(one.days.first))
  })

  expect corrections_for(typed, [], periods).1.map(correction => correction.candidate) == expected
}

// Written from the rule's words. Of two that are alike in date and number, the first is taken.
fn model_neighbors(speeds: Speeds, witnesses: [Entry], entry: Entry) -> (Entry?, Entry?) {
  day = List.filled_by(entry.days.size(), at => entry.days.first + at).first_where(day => {
    witnesses.all(
      other => not (ruled_out_days(speeds, other, entry) is some(days) and days.has(day))
    )
  }) else panic("a correction fits on some day")

  var before: Entry? = none, after: Entry? = none
  for other in witnesses {
    if other.days.first > day or number_lead(other, entry) > 0 { continue }
    if before is some(best)
        and (best.days.first, number_of(best)) >= (other.days.first, number_of(other)) {
      continue
    }

    before = other
  }

  for other in witnesses {
    if other.days.last < day or number_lead(other, entry) < 0 or before == other { continue }
    if after is some(best)
        and (best.days.last, number_of(best)) <= (other.days.last, number_of(other)) {
      continue
    }

    after = other
  }

  (before, after)
}

fn number_of(entry: Entry) -> Int { entry.number?.value else 0 }

// How much higher a's field number is than b's, which is 0 unless they're in one sequence.
fn number_lead(a: Entry, b: Entry) -> Int {
  if a.number?.sequence == b.number?.sequence { number_of(a) - number_of(b) } else { 0 }
}

test "a record is a neighbor however exact its date is" (subject: Sketch, others: List<Sketch>) {
  records = catalog_of([subject] + others).records
  witnesses = records[1..].filter_map(record => record.entry())
  context = Context { witnesses, partial_dates: [] }
  for correction in find(small_world_speeds(), [], context, records[0], is_uncovered: false) {
    expect (correction.before, correction.after)
      == model_neighbors(small_world_speeds(), witnesses, correction.entry)
  }
}
