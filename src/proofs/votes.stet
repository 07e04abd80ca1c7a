// Why one pass over the days on which objections begin and end counts the stops against each day.
part of votes

spec fn step_for(raised: [Objection], change: Change, stop: Stop) -> Int {
  if raised.get(change.1) is some(objection) and objection.witness.stop() == stop {
    change.2
  } else {
    0
  }
}

// How many of a stop's objections these changes have begun and not ended.
spec fn net(raised: [Objection], changes: [Change], stop: Stop) -> Int {
  changes.sum(change => step_for(raised, change, stop))
}

// The same, for the changes up to and including `day`.
spec fn net_by(raised: [Objection], changes: [Change], stop: Stop, day: Int) -> Int {
  changes.sum(change => if change.0 <= day { step_for(raised, change, stop) } else { 0 })
}

spec fn open_on(raised: [Objection], stop: Stop, day: Int) -> Int {
  raised.count(objection => objection.witness.stop() == stop and objection.days.has(day))
}

// On each day, the changes so far give the number of objections that each stop has to it.
spec fn adds_up(raised: [Objection], days: Span, changes: [Change]) -> Bool {
  every stop: Stop, day: Int {
    if days.has(day) {
      net_by(raised, changes, stop, day) == open_on(raised, stop, day)
    }
  }
}

// `active` has the count for each stop, and leaves out those with none.
spec fn tallies(active: Map<Stop, Int>, raised: [Objection], done: [Change]) -> Bool {
  every stop: Stop {
    (active.get(stop) else 0) == net(raised, done, stop) and active.get(stop) != 0
  }
}

proof fn size_shows_contest(
  active: Map<Stop, Int>,
  raised: [Objection],
  days: Span,
  changes: [Change],
  done: Int,
  day: Int,
) {
  require 0 <= done <= changes.size, days.has(day)
  require adds_up(raised, days, changes), tallies(active, raised, changes[..done])
  require every i, change in changes { (i < done) == (change.0 <= day) }
  claim (active.size >= 2) == is_contested(raised, day)

  prove every stop: Stop { active.has(stop) == (open_on(raised, stop, day) > 0) } by {
    prefix_is_net(raised, changes, done, stop, day)
  }

  if active.size < 2 {
    prove every a in raised {
      if a.days.has(day) { active.has(a.witness.stop()) }
    }
  }
}

proof fn prefix_is_net(raised: [Objection], changes: [Change], done: Int, stop: Stop, day: Int) {
  require 0 <= done <= changes.size
  require every i, change in changes { (i < done) == (change.0 <= day) }
  claim net(raised, changes[..done], stop) == net_by(raised, changes, stop, day)
}
