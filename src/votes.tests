import ./samples { Sketch }

test "counting stops agrees with counting on each day" (others: List<Sketch>, sketch: Sketch) {
  (witnesses, subject) = (others.map(other => other.entry()), sketch.entry())
  var counts = List<Int>()
  for day in subject.days.first..=subject.days.last {
    against = witnesses.filter(witness => samples.model_rules_out(witness, subject, day))
    counts.push(Set.of(against.map(witness => (witness.days, witness.place))).size)
  }

  raised = objections(samples.small_world_speeds(), witnesses, subject)
  expect fewest_stops(raised, subject.days) == counts.min()
}
