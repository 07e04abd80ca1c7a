import random

fn day(text: Str) -> Day {
  (time.Date.parse(text) else panic("not a date")).day_number()
}

fn sample() -> Speeds {
  read("from,to,km_per_day\n1900,1900,300\n,1899,100\n1902,,99999\n")
}

test "a journey goes at each day's own speed, and both of its ends count" {
  expect sample().reach(day("1899-05-01"), day("1899-05-01")) == 100
  expect sample().reach(day("1899-12-30"), day("1900-01-01")) == 500
  expect sample().allows(500, day("1899-12-30"), day("1900-01-01"))
  expect not sample().allows(501, day("1899-12-30"), day("1900-01-01"))
  expect not sample().allows(0, day("1900-01-02"), day("1900-01-01"))
}

test "any journey is allowed in a year that has no speed" {
  expect sample().allows(farthest_km, day("1901-06-01"), day("1901-06-01"))
  expect sample().covers(Span { first: all_time.first, last: day("1900-12-31") })
  expect not sample().covers(Span { first: day("1900-12-31"), last: day("1901-01-01") })
  expect sample().covers(Span { first: day("1902-01-01"), last: day("9999-12-31") })
}

test "agrees with adding up the days one at a time" (km: Km, offset: u8, length: u8) {
  start = day("1899-10-01") + 3 * Int(offset)
  var total = 0
  for each_day in start..=(start + length) {
    year = time.Date.from_day_number(each_day).year
    total += if year < 1900 { 100 } else if year == 1900 { 300 } else { 99_999 }
  }

  expect sample().allows(km, start, start + length) == (km <= total)
}

// The claims take the speeds as given, and that includes the shortcut by the slowest era.
test "agrees with the rows of any table, in any order and with gaps" (seed: u64) {
  var rng = random.new(seed), rows = List<Text>(), by_year = Map<Int, Int>(), year = 1898
  while year <= 1903 {
    (last, speed) = (year + rng.below(2), rng.between(1, 900))
    if rows.is_empty() or rng.chance(0.7) {
      rows.push("{year},{last},{speed}\n")
      for given in year..=last { by_year[given] = speed }
    }

    year = last + 1
  }

  rng.shuffle(edit rows)
  speeds = read("from,to,km_per_day\n{rows.join("")}")
  start = day("{rng.between(1897, 1904)}-12-31") - rng.below(20)
  end = start + rng.below(30)
  daily = List.filled_by(end - start + 1, at => {
    by_year.get(time.Date.from_day_number(start + at).year)
  })

  total = daily.sum(speed => speed else farthest_km)
  expect speeds.allows(min(total, farthest_km), start, end)
  expect total >= farthest_km or not speeds.allows(total + 1, start, end)
  expect speeds.covers(Span { first: start, last: end }) == not daily.has(none)
}

test "a wrong table is refused" {
  expect read("from,to,km_per_day\n") fails Mistake { line: 1, .. }
  row = each("1900,1950,100", "1990,1980,100", "90,,100", "1990-05,,100", "1990,,0", "1990,,fast")
  expect read("from,to,km_per_day\n1800,1900,100\n{row}\n") fails Mistake { line: 3, .. }
}

test "an era may begin in 0000" {
  expect read("from,to,km_per_day\n0000,1899,300\n") == read("from,to,km_per_day\n,1899,300\n")
}
