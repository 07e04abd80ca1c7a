fn day(text: Str) -> Day {
  (time.Date.parse(text) else panic("not a date")).day_number()
}

fn sample() -> Speeds {
  read("from,to,km_per_day\n1900,1900,300\n,1899,100\n1902,,99999\n")
}

test "a journey goes at each day's own speed, and both of its ends count" {
  expect sample().reach(day("1899-05-01"), day("1899-05-01")) == 100
  expect sample().reach(day("1899-12-30"), day("1900-01-01")) == 500
  expect sample().allows(500, day("1899-12-30"), day("1900-01-01"))
  expect not sample().allows(501, day("1899-12-30"), day("1900-01-01"))
  expect not sample().allows(0, day("1900-01-02"), day("1900-01-01"))
}

test "any journey is allowed in a year that has no speed" {
  expect sample().allows(farthest_km, day("1901-06-01"), day("1901-06-01"))
  expect sample().covers(Span { first: day("0000-01-01"), last: day("1900-12-31") })
  expect not sample().covers(Span { first: day("1900-12-31"), last: day("1901-01-01") })
  expect sample().covers(Span { first: day("1902-01-01"), last: day("9999-12-31") })
}

test "agrees with adding up the days one at a time" (km: Km, offset: u8, length: u8) {
  start = day("1899-10-01") + 3 * Int(offset)
  var total = 0
  for each_day in start..=(start + length) {
    year = time.Date.from_day_number(each_day).year
    total += if year < 1900 { 100 } else if year == 1900 { 300 } else { 99_999 }
  }

  expect sample().allows(km, start, start + length) == (km <= total)
}

test "a wrong table is refused" {
  expect read("from,to,km_per_day\n") fails Mistake { line: 1, .. }
  row = each("1900,1950,100", "1990,1980,100", "90,,100", "1990-05,,100", "1990,,0", "1990,,fast")
  expect read("from,to,km_per_day\n1800,1900,100\n{row}\n") fails Mistake { line: 3, .. }
}
