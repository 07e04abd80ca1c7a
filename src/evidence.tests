import ./samples { Sketch, entry, on, steady }

fn cited_days(outcome: Outcome) -> List<Int>? {
  :impossible(cited) = outcome else return none
  cited.map(objection => Int(objection.witness.days.first))
}

test "a partial date is possible while one of its days is" {
  // Each witness rules out two days on either side of its own.
  witnesses = [on(3, 10), on(9, 10)]
  expect examine(steady(300), witnesses, entry(1, 11, 0))
    == :possible(Leeway { days: Span { first: 6, last: 6 }, limits: witnesses })
}

test "several records can rule out a partial date between them" {
  witnesses = [on(3, 10), on(4, 10), on(8, 10)]
  expect cited_days(examine(steady(300), witnesses, entry(1, 10, 0))) == [3, 8]
  expect examine(steady(300), witnesses, entry(1, 11, 0))
    == :possible(Leeway { days: Span { first: 11, last: 11 }, limits: [on(8, 10)] })
}

test "travel and field numbers have to agree on the same day" {
  witnesses = [on(3, 10), on(5, none, 51)]
  expect cited_days(examine(steady(300), witnesses, entry(1, 31, 0, 50))) == [3, 5]
}

test "specimens from one stop don't corroborate each other" {
  one_stop = [on(3, 10, 1), on(3, 10, 2)]
  expect corroborate(steady(300), one_stop, on(4, 0)) is none
  expect corroborate(steady(300), [on(3, 10), on(5, 10)], on(4, 0))?.size == 2
  expect corroborate(steady(300), [on(3, 10), on(5, 10)], entry(4, 6, 0)) is none
}

test "agrees with trying every day" (others: List<Sketch>, sketch: Sketch) {
  (witnesses, subject) = (others.first_items(5).map(other => other.entry()), sketch.entry())
  var first_free: Int? = none, last_free: Int? = none, is_corroborated = true
  for day in reverse subject.days.first..=subject.days.last {
    against = witnesses.filter(witness => samples.model_rules_out(witness, subject, day))
    if against.is_empty() {
      first_free = day
      last_free = last_free else day
    }

    if against.all(a => a.days == against[0].days and a.place == against[0].place) {
      is_corroborated = false
    }
  }

  match examine(samples.small_world_speeds(), witnesses, subject) {
    :possible(Leeway { days, .. }) => expect first_free == days.first and last_free == days.last
    :impossible(_) => expect first_free is none
  }

  expect (corroborate(samples.small_world_speeds(), witnesses, subject) is not none)
    == is_corroborated
}
