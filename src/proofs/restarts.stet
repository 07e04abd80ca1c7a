// Why one blamed record is never taken for a restart.
part of restarts

proof fn one_slip_clears_one_stop(
  speeds: Speeds,
  judgment: Judgment,
  by_travel: Judgment,
  career: Career,
) {
  require is_fair(speeds, by_travel), by_travel.entries == without_numbers(judgment.entries)
  claim every slip: Entry {
    if trusts_all_but(judgment, slip) {
      career.stops_in(by_travel.trusted) <= career.stops_in(judgment.trusted) + 1
    }
  } by {
    at_most_one_more_stop(during(career, by_travel.trusted), during(career, judgment.trusted), slip)
  }
}

proof fn at_most_one_more_stop(many: [Entry], few: [Entry], extra: Entry) {
  require every entry in many {
    entry.stop() == extra.stop() or any other in few { entry.stop() == other.stop() }
  }

  claim count_stops(many) <= count_stops(few) + 1

  larger = Set.of(many.map(entry => entry.stop())).keys()
  smaller = Set.of(few.map(entry => entry.stop())).keys()
  pigeonhole(larger, stop => stop, smaller + [extra.stop()])
}
