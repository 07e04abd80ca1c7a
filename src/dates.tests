fn range_of(text: Str) -> Text? {
  days = try (try parse(text)).days()
  "{time.Date.from_day_number(days.first)} to {time.Date.from_day_number(days.last)}"
}

test "a partial date stands for its whole range" {
  expect range_of("1923-05-14") == "1923-05-14 to 1923-05-14"
  expect range_of("1923-05") == "1923-05-01 to 1923-05-31"
  expect range_of("1923") == "1923-01-01 to 1923-12-31"
  expect range_of("1923-05-00") == range_of("1923-05")
  expect range_of("1923-00-00") == range_of("1923")
  expect range_of("1900-02") == "1900-02-01 to 1900-02-28"
  expect range_of("1904-02") == "1904-02-01 to 1904-02-29"
  expect range_of("1923-05-14 / 1923-07") == "1923-05-14 to 1923-07-31"
  expect range_of("0001/9999") == "0001-01-01 to 9999-12-31"
}

test "a month may be a Roman numeral" {
  expect range_of("14.v.1923") == range_of("1923-05-14")
  expect range_of("3-XII-1923") == range_of("1923-12-03")
  expect range_of("viii.1923") == range_of("1923-08")
}

test "a date that could be read two ways isn't read" {
  expect parse(each("", "3.5.1923", "3/5/1923", "14.v.23", "23", "1923/", "May 1923")) is none
}

test "a date that's off the calendar is read, but has no days" {
  typed = parse(each("1923-25-03", "1923-02-29", "1923-00-04", "1924/1923")) else panic("unread")
  expect typed.days() is none
}

test "a date reads back as it's printed" (typed: TypedDate) { expect parse(typed.text()) == typed }

test "a date with no year at either end has no days" (known: Parts, other: Parts) {
  unknown = Parts { ..other, year: 0 }
  typed = each(
    TypedDate { start: unknown },
    TypedDate { start: unknown, end: known },
    TypedDate { start: known, end: unknown },
  )
  expect typed.days() is none
}
