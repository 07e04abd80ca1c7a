import ./samples { Sketch, entry, on, steady }

test "a far record rules out the days around it" {
  // 1,111 km takes four days, of which the record's own day is one.
  expect ruled_out_days(steady(300), on(15, 10), entry(1, 31, 0)) == Span { first: 13, last: 17 }
  expect ruled_out_days(steady(300), on(15, 10), on(12, 0)) is none
  expect ruled_out_days(steady(300), on(15, 2), on(15, 0)) is none
  expect ruled_out_days(steady(300), on(15, none), on(15, 0)) is none
}

test "the other record's partial date gets the benefit of the doubt" {
  expect ruled_out_days(steady(300), entry(1, 31, 10), on(15, 0)) is none
  expect ruled_out_days(steady(300), entry(14, 16, 10), entry(1, 31, 0))
    == Span { first: 14, last: 16 }
}

test "field numbers run forward" {
  month = entry(1, 31, none, 50)
  expect ruled_out_days(steady(300), on(10, none, 49), month) == Span { first: 1, last: 9 }
  expect ruled_out_days(steady(300), on(10, none, 51), month) == Span { first: 11, last: 31 }
  expect ruled_out_days(steady(300), on(10, none, 50), month) is none
  expect ruled_out_days(steady(300), on(9000, none, 49), month) == month.days
}

test "agrees with trying every pair of days" (a: Sketch, b: Sketch) {
  (subject, other) = (a.entry(), b.entry())
  found = ruled_out_days(samples.small_world_speeds(), other, subject)
  for day in subject.days.first..=subject.days.last {
    expect (found is some(span) and span.has(day)) == samples.model_rules_out(other, subject, day)
  }
}
