import ./samples { Small, entry, on }

// On the equator, where a degree of longitude is 111 km.
fn period(first: Int, last: Int, around: (Int, Km)? = none) -> Period {
  area = around.map(((east, within_km)) => Area {
    point: on(0, east).place else panic("it's on the globe"),
    point_text: "0, {east}",
    within_km,
    within_text: "{within_km}",
  })

  Period { days: Span { first, last }, days_text: "{first} to {last}", area }
}

test "with no periods, a date stays as it is" {
  expect narrow([], entry(1, 31, 0, 7)) == entry(1, 31, 0, 7)
}

test "a date runs from its first covered day to its last, gaps included" {
  periods = [period(20, 25), period(-5, 3)]
  expect narrow(periods, entry(1, 31, 0, 7)) == entry(1, 25, 0, 7)
  expect narrow(periods, entry(4, 20, 0)) == on(20, 0)
  expect narrow(periods, entry(4, 19, 0)) is none
}

test "an area binds on its own days, whatever a longer period allows" {
  periods = [period(0, 99), period(10, 20, (0, 222)), period(20, 30, (50, 1))]
  expect narrow(periods, entry(10, 30, 2)) == entry(10, 20, 2)
  expect narrow(periods, entry(10, 30, 50)) == entry(20, 30, 50)
  expect narrow(periods, entry(10, 30, 3)) is none
  expect narrow(periods, entry(10, 31, 3)) == on(31, 3)
  expect narrow(periods, entry(10, 30, none)) == entry(10, 30, none)
}

test "the distance is in whole km, rounded down" {
  expect narrow([period(1, 1, (0, 111))], on(1, 1)) == on(1, 1)
  expect narrow([period(1, 1, (0, 110))], on(1, 1)) is none
}

data PeriodSketch { start: Small, length: Small, around: (Small, Small)? }

test "agrees with trying every day" (
  sketches: List<PeriodSketch>,
  always: PeriodSketch,
  start: Small,
  length: Small,
  longitude: Small?,
) {
  rows = [always] + sketches.first_items(5)
  covered = List.filled_by(length + 1, at => 2 * start + at).filter(day => {
    including = rows.filter(row => 2 * row.start <= day <= 2 * row.start + row.length)
    areas = including.filter_map(row => row.around)
    east = longitude else return not including.is_empty()
    not including.is_empty()
      and (areas.is_empty() or areas.any(((center, degrees)) => (center - east).abs() <= degrees))
  })

  periods = rows.map(row => {
    around: (Int, Km)? = row.around.map(((center, degrees)) => (center, degrees * 112 + 1))
    period(2 * row.start, 2 * row.start + row.length, around)
  })

  days = narrow(periods, entry(2 * start, 2 * start + length, longitude))?.days
  expect (days?.first, days?.last) == (covered.first(), covered.last())
}
