import ./aliases { Aliases }
import ./catalog { Label }
import ./samples { DateSketch, steady }

// The collector also has records from the first and last days that there are, and from `others`.
// They're all at one place and have no numbers, so every date fits.
fn corrections_for(date: Str, others: [Str] = []) -> (Record, List<Correction>) {
  var lines = "id,X,{date},1,2,13\nid,X,0000-01-01,1,2,\nid,X,9999-12-31,1,2,\n"
  for other in others { lines.add("id,X,{other},1,2,\n") }
  records = catalog.read(
    "id,collector,date,latitude,longitude,field_number\n{lines}",
    Aliases.empty(),
  ).records
  context = Context { witnesses: records[1..].filter_map(record => record.entry()), settled: [] }
  (records[0], find(steady(5000), context, records[0]))
}

fn is_offered(typed: Str, corrected: Str) -> Bool {
  corrections_for(typed).1.any(correction => correction.candidate.text() == corrected)
}

test is_offered {
  "1893-06-02/1893-06-04", "1893-05-02/1893-06-04" => true   // 31 days more
  "1893-02-03/1893-03-05", "1893-03-02/1893-05-03" => false  // 32 days more
  "1893-12-28/1893-06-28", "1893-12-28/1894-06-28" => true   // 183 days
  "1893-12-28/1893-06-29", "1893-12-28/1894-06-29" => false  // 184 days
  "1893-06-02/1893-06-04", "1893-04-02/1893-04-04" => true
  "1893-06-02/1893-06-04", "1893-04-02/1893-05-04" => false  // Two slips
  "1893-05-28/1893-06-04", "1893-06-28/1893-07-04" => false
  "1893-06-13/1893-06-14", "1893-06-18/1893-06-19" => false
}

fn days_in(label: Label) -> Int? { label.date?.days().map(days => days.last - days.first + 1) }

test "a range is offered just the corrections that keep it short" (sketch: DateSketch) {
  (record, found) = corrections_for(sketch.typed().text())
  most = days_in(record.label).map(days => days + 31) else 183
  expected = slips.candidates(record.label).filter(candidate => {
    days_in(candidate.label) is some(days) and (sketch.typed().end is none or days <= most)
  })

  expect Set.of(found.map(correction => correction.candidate)) == Set.of(expected)
}

test "only a range's corrections are ordered by their days" (
  sketch: DateSketch,
  other: DateSketch,
) {
  (record, found) = corrections_for(sketch.typed().text(), [other.typed().text()])
  tried = slips.candidates(record.label)
  ranks = found.map(correction => {
    days = if sketch.typed().end is none {
      0
    } else {
      days_in(correction.candidate.label) else panic("it has a date")
    }

    (
      not correction.is_borne_out(),
      days,
      correction.mean_km(),
      tried.find(correction.candidate) else panic("it was tried"),
    )
  })

  expect ranks.is_sorted()
}
