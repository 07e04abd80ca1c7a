// Why a record with no covered day has no effect on which entries are compared, or on their order.
part of selection

spec fn in_play(periods: [Period], records: [Record], positions: [Size]) -> [Size] {
  positions.filter(
    position => records.get(position)?.entry() is some(own) and has_covered_day(periods, own)
  )
}

proof fn positions_decide(
  periods: [Period],
  records: [Record],
  whole: [Size],
  rest: [Size],
  a: [Entry],
  b: [Entry],
) {
  require are_the_covered(periods, records, whole, a), are_the_covered(periods, records, rest, b)
  require a.map(entry => entry.record) == b.map(entry => entry.record)
  claim a == b
}

pub proof fn the_covered_stay_the_same(
  periods: [Period],
  records: [Record],
  whole: Collector,
  rest: Collector,
  at: Size,
) {
  require every position, record in records { record.position == position }
  require at < whole.records.size
  require rest.records == whole.records[..at] + whole.records[at + 1..]
  require records.get(whole.records[at])?.entry() is some(own) and not has_covered_day(periods, own)
  claim if select(periods, records, whole) returns with_it {
    if select(periods, records, rest) returns without_it { with_it.covered == without_it.covered }
  }

  prove in_play(periods, records, whole.records) == in_play(periods, records, rest.records)

  if split_by_coverage(periods, records, whole.records) returns with_it {
    if split_by_coverage(periods, records, rest.records) returns without_it {
      positions_decide(
        periods, records, whole.records, rest.records, with_it.covered, without_it.covered,
      )
    }
  }
}
