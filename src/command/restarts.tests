// What the command prints for a collector whose field numbers began again, or seem to have.
import server/scenarios { CommandResult }
import ./runner { at_100_km, at_600_then_900_km, catalog_with, from_1850_to_1929, headings, run }

test "a collector who restarts the numbers isn't blamed for it" with scenarios {
  var rows = List<(Int, Text)>()
  for year in 1921..=1923 {
    for day in 1..=20 {
      rows.push((year, "r{year}_{day},X,{year}-05-{day},1,0,{day}"))
    }
  }

  rows.push((1922, "far,X,1922-05-10,0,90,10"))
  result = run(catalog_with(rows.map(row => row.1[..])), at_100_km)
  expect result.exit_code == 1
  expect result.stdout.contains("probably started them again")
  expect result.stdout.contains("Probably wrong: far\n")
  expect result.stdout.ends_with(
    "1 probably wrong, 0 in doubt, 0 with unusable cells.\nField numbers not checked: X.\n"
  )

  with_series = rows[..60].map(((year, row)) => "{row},{year}\n").join("")
  expect run("{headings},series\n{with_series}", at_100_km).exit_code == 0
}

// Numbers 1 to 48, a day apart and all but the last in series A. Eleven are typed as 1898.
fn with_wrong_years(last_series: Str) -> Text {
  var text = "{headings},series\n"
  for number in 1..=48 {
    year = if number % 2 == 0 and number <= 22 { 1898 } else { 1893 }
    day: Text = if number <= 31 {
      "05-{number.zero_pad(2)}"
    } else {
      "06-{(number - 31).zero_pad(2)}"
    }

    series = if number == 48 { last_series } else { "A" }
    text.add("R{number},Marlow,{year}-{day},-3,-60,{number},{series}\n")
  }

  text
}

table far_numbers(number: Int) -> List<Text> {
  10   => ["70 (digit misread)"]
  12   => ["72 (digit misread)"]
  14   => ["74 (digit misread)"]
  16   => ["61 (two digits swapped)", "76 (digit misread)"]
  18   => ["81 (two digits swapped)", "78 (digit misread)"]
  else => []
}

test "wrong years aren't taken for a restart if every number has a series" with scenarios {
  var stdout = "== Marlow ==\n\n"
  for n in 2..=22 by 2 {
    stdout.add("""
      Probably wrong: R{n}
        | {"R{n}".pad_end(3)}  {"line {n + 1}".pad_end(7)}  1898-05-{n.zero_pad(2)}  -3, -60  {n}
        | R48  line 49  1893-06-17  -3, -60  48
        | R47  line 48  1893-06-16  -3, -60  47
        R{n} has a lower field number than R48, but a later date.
        R{n} has a lower field number than R47, but a later date.
        R{n} would fit with date 1893-05-{n.zero_pad(2)} (digit misread).
            before: R{n - 1}, 1893-05-{(n - 1).zero_pad(2)}, field number {n - 1}, 0 km away
            after:  R{n + 1}, 1893-05-{(n + 1).zero_pad(2)}, field number {n + 1}, 0 km away

      """)
    for change in far_numbers(n) {
      stdout.add("  Nothing rules out field number {change} for R{n}, but no record is near it.\n")
    }

    stdout.add("\n")
  }

  stdout.add("48 records by 1 collector: 11 probably wrong, 0 in doubt, 0 with unusable cells.\n")
  expect run(with_wrong_years("A"), from_1850_to_1929) == CommandResult { exit_code: 1, stdout }
}

test "they still are if one number has none" with scenarios {
  expect run(with_wrong_years(""), from_1850_to_1929) == CommandResult {
    exit_code: 1,
    stdout: """
      == Marlow ==

      So many field numbers are out of order that this collector probably started them again.
      See R2, R4, R6, R8, R10 and 6 more.
      Only travel was checked. To check the numbers, name each run of them in a series column.

      48 records by 1 collector: 0 probably wrong, 0 in doubt, 0 with unusable cells.
      Field numbers not checked: Marlow.

      """,
  }
}

test "a record with no covered day doesn't turn on the guess at restarts" with scenarios {
  typed = "{with_wrong_years("A")}late,Marlow,1993-06-18,-3,-60,49,\n"
  result = run(typed, at_600_then_900_km, periods: "collector,from,to\nMarlow,1880,1931\n")
  expect result.stdout.ends_with("12 probably wrong, 0 in doubt, 0 with unusable cells.\n")
}

fn month_of(number: Int, years_off: Int = 0) -> Text {
  "{1880 + (number - 1) / 12 + years_off}-{((number - 1) % 12 + 1).zero_pad(2)}"
}

fn longitude_of(number: Int) -> Text { "-{60 + number / 100}.{(number % 100).zero_pad(2)}" }

test "scattered wrong years aren't taken for a restart if the dates are months" with scenarios {
  var typed = "{headings}\n"
  for n in 1..=120 {
    typed.add("R{n},Marlow,{month_of(n, Int(n % 9 == 0 and n < 100))},-3.1,{longitude_of(n)},{n}\n")
  }

  var stdout = """
    == Marlow ==

    If this collector started the field numbers again, name each run of them in a series column.


    """
  for n in 9..=99 by 9 {
    stdout.add("Probably wrong: R{n}\n")
    width = "{n + 11}".size
    for row in [n, n + 11, n + 10] {
      (id, line) = ("R{row}".pad_end(width + 1), "{row + 1}".pad_end("{n + 12}".size))
      date = month_of(row, Int(row == n))
      stdout.add("  | {id}  line {line}  {date}  -3.1, {longitude_of(row)}  {row}\n")
    }

    stdout.add("""
        R{n} has a lower field number than R{n + 11}, but a later date.
        R{n} has a lower field number than R{n + 10}, but a later date.
        R{n} would fit with date {month_of(n)} (year off by one).
            before: R{n - 1}, {month_of(n - 1)}, field number {n - 1}, 1 km away
            after:  R{n + 1}, {month_of(n + 1)}, field number {n + 1}, 1 km away


      """)
  }

  stdout.add("120 records by 1 collector: 11 probably wrong, 0 in doubt, 0 with unusable cells.\n")
  expect run(typed, from_1850_to_1929) == CommandResult { exit_code: 1, stdout }
}

test "a restart that the guess misses gets a hint about the series column" with scenarios {
  var typed = "{headings}\n"
  for n in 1..=14 {
    typed.add("A{n},Marlow,1893-05-{n.zero_pad(2)},-3.1,-60,{n}\n")
  }

  for n in 1..=120 {
    typed.add("B{n},Marlow,1894-05-{n.ceil_div(6).zero_pad(2)},-3.1,-60,{n}\n")
  }

  expect run(typed, from_1850_to_1929) == CommandResult {
    exit_code: 1,
    stdout: """
      == Marlow ==

      If this collector started the field numbers again, name each run of them in a series column.

      Any of these could be wrong: A13, A14, B12 or B13
        | A13  line 14  1893-05-13  -3.1, -60  13
        | A14  line 15  1893-05-14  -3.1, -60  14
        | B12  line 27  1894-05-02  -3.1, -60  12
        | B13  line 28  1894-05-03  -3.1, -60  13
        A13 has a higher field number than B12, but an earlier date.
        A14 has a higher field number than B12, but an earlier date.
        B13 has a lower field number than A14, but a later date.
        No common slip would make A13 fit.
        No common slip would make A14 fit.
        No common slip would make B12 fit.
        B13 would fit with field number 18 (digit misread).
            before: B18, 1894-05-03, field number 18, 0 km away
            after:  B19, 1894-05-04, field number 19, 0 km away

      Probably wrong: B1 and B2
        | B1   line 16  1894-05-01  -3.1, -60  1
        | B2   line 17  1894-05-01  -3.1, -60  2
        | A14  line 15  1893-05-14  -3.1, -60  14
        | A13  line 14  1893-05-13  -3.1, -60  13
        B1 has a lower field number than A14, but a later date.
        B1 has a lower field number than A13, but a later date.
        B1 and B2 would fit with date 1893-05-01 (year off by one).
            before: A1, 1893-05-01, field number 1, 0 km away
            after:  A2, 1893-05-02, field number 2, 0 km away

      Probably wrong: B3, B4, B5 and B6
        | B3   line 18  1894-05-01  -3.1, -60  3
        | B4   line 19  1894-05-01  -3.1, -60  4
        | B5   line 20  1894-05-01  -3.1, -60  5
        | B6   line 21  1894-05-01  -3.1, -60  6
        | A14  line 15  1893-05-14  -3.1, -60  14
        | A13  line 14  1893-05-13  -3.1, -60  13
        B3 has a lower field number than A14, but a later date.
        B3 has a lower field number than A13, but a later date.
        No common slip would make B3, B4, B5 and B6 fit.

      Probably wrong: B7, B8, B9, B10 and B11
        | B7   line 22  1894-05-02  -3.1, -60  7
        | B8   line 23  1894-05-02  -3.1, -60  8
        | B9   line 24  1894-05-02  -3.1, -60  9
        | B10  line 25  1894-05-02  -3.1, -60  10
        | B11  line 26  1894-05-02  -3.1, -60  11
        | A14  line 15  1893-05-14  -3.1, -60  14
        | A13  line 14  1893-05-13  -3.1, -60  13
        B7 has a lower field number than A14, but a later date.
        B7 has a lower field number than A13, but a later date.
        No common slip would make B7, B8, B9, B10 and B11 fit.

      134 records by 1 collector: 11 probably wrong, 4 in doubt, 0 with unusable cells.

      """,
  }
}

test "ten records get no hint, and nor do eleven whose reasons are about travel" with scenarios {
  var typed = "{headings}\n"
  for n in 1..=16 {
    date: Text = if n <= 2 {
      "1893-05-01"
    } else if n <= 12 {
      "1894-05-02"
    } else {
      "1893-05-0{n - 10}"
    }

    typed.add("A{n},Marlow,{date},-3.1,-60,{n}\n")
  }

  for n in 1..=15 {
    (day, east) = if n == 1 {
      (13, "36.8")
    } else if n <= 12 {
      (14, "-36.8")
    } else {
      (n + 2, "36.8")
    }

    typed.add("B{n},Otto Berg,1911-08-{day},-1.3,{east},{n}\n")
  }

  expect run(typed, from_1850_to_1929) == CommandResult {
    exit_code: 1,
    stdout: """
      == Marlow ==

      Probably wrong: A3, A4, A5, A6, A7 and 2 more
        | A3   line 4   1894-05-02  -3.1, -60  3
        | A4   line 5   1894-05-02  -3.1, -60  4
        | A5   line 6   1894-05-02  -3.1, -60  5
        | A6   line 7   1894-05-02  -3.1, -60  6
        | A7   line 8   1894-05-02  -3.1, -60  7
        | A8   line 9   1894-05-02  -3.1, -60  8
        | A9   line 10  1894-05-02  -3.1, -60  9
        | A16  line 17  1893-05-06  -3.1, -60  16
        | A15  line 16  1893-05-05  -3.1, -60  15
        A3 has a lower field number than A16, but a later date.
        A3 has a lower field number than A15, but a later date.
        A3, A4, A5, A6, A7 and 2 more would fit with date 1893-05-02 (year off by one).
            before: A2, 1893-05-01, field number 2, 0 km away
            after:  A13, 1893-05-03, field number 13, 0 km away

      Probably wrong: A10
        | A10  line 11  1894-05-02  -3.1, -60  10
        | A16  line 17  1893-05-06  -3.1, -60  16
        | A15  line 16  1893-05-05  -3.1, -60  15
        A10 has a lower field number than A16, but a later date.
        A10 has a lower field number than A15, but a later date.
        A10 would fit with date 1893-05-02 (year off by one).
            before: A2, 1893-05-01, field number 2, 0 km away
            after:  A13, 1893-05-03, field number 13, 0 km away
        Nothing rules out field number 70 (digit misread) for A10, but no record is near it.

      Probably wrong: A11
        | A11  line 12  1894-05-02  -3.1, -60  11
        | A16  line 17  1893-05-06  -3.1, -60  16
        | A15  line 16  1893-05-05  -3.1, -60  15
        A11 has a lower field number than A16, but a later date.
        A11 has a lower field number than A15, but a later date.
        A11 would fit with date 1893-05-02 (year off by one).
            before: A2, 1893-05-01, field number 2, 0 km away
            after:  A13, 1893-05-03, field number 13, 0 km away
        A11 would fit with field number 17 (digit misread).
            before: A16, 1893-05-06, field number 16, 0 km away
            after:  no record
        Nothing rules out field number 71 (digit misread) for A11, but no record is near it.

      Probably wrong: A12
        | A12  line 13  1894-05-02  -3.1, -60  12
        | A16  line 17  1893-05-06  -3.1, -60  16
        | A15  line 16  1893-05-05  -3.1, -60  15
        A12 has a lower field number than A16, but a later date.
        A12 has a lower field number than A15, but a later date.
        A12 would fit with date 1893-05-02 (year off by one).
            before: A2, 1893-05-01, field number 2, 0 km away
            after:  A13, 1893-05-03, field number 13, 0 km away
        A12 would fit with field number 21 (two digits swapped).
            before: A16, 1893-05-06, field number 16, 0 km away
            after:  no record
        Nothing rules out field number 72 (digit misread) for A12, but no record is near it.

      == Otto Berg ==

      Probably wrong: B2, B3, B4, B5, B6 and 6 more
        | B2   line 19  1911-08-14  -1.3, -36.8  2
        | B3   line 20  1911-08-14  -1.3, -36.8  3
        | B4   line 21  1911-08-14  -1.3, -36.8  4
        | B5   line 22  1911-08-14  -1.3, -36.8  5
        | B6   line 23  1911-08-14  -1.3, -36.8  6
        | B7   line 24  1911-08-14  -1.3, -36.8  7
        | B8   line 25  1911-08-14  -1.3, -36.8  8
        | B9   line 26  1911-08-14  -1.3, -36.8  9
        | B10  line 27  1911-08-14  -1.3, -36.8  10
        | B11  line 28  1911-08-14  -1.3, -36.8  11
        | B12  line 29  1911-08-14  -1.3, -36.8  12
        | B1   line 18  1911-08-13  -1.3, 36.8   1
        | B13  line 30  1911-08-15  -1.3, 36.8   13
        B2 is 8,181 km from B1, but their dates allow only 1,800 km.
        B2 is 8,181 km from B13, but their dates allow only 1,800 km.
        B2, B3, B4, B5, B6 and 6 more would fit with coordinates -1.3, 36.8 (minus sign added).
            before: B1, 1911-08-13, field number 1, 0 km away
            after:  B13, 1911-08-15, field number 13, 0 km away
        B2, B3, B4, B5, B6 and 6 more would fit with coordinates 1.3, 36.8 (both signs wrong).
            before: B1, 1911-08-13, field number 1, 289 km away
            after:  B13, 1911-08-15, field number 13, 289 km away

      31 records by 2 collectors: 21 probably wrong, 0 in doubt, 0 with unusable cells.

      """,
  }
}

test "after a restart, travel is still checked, and an odd prefix gets no note" with scenarios {
  var typed = "{headings}\n"
  for n in 1..=30 {
    typed.add("A{n},Marlow,1892-05-{n.zero_pad(2)},-3.1,-60,{100 + n}\n")
  }

  for n in 1..=14 {
    typed.add("B{n},Marlow,1893-05-{n.zero_pad(2)},-3.1,-60,{n}\n")
  }

  typed.add("C1,Marlow,1893-05-15,-3.1,60,X-1\n")
  expect run(typed, at_600_then_900_km) == CommandResult {
    exit_code: 1,
    stdout: """
      == Marlow ==

      So many field numbers are out of order that this collector probably started them again.
      See B1, B2, B3, B4, B5 and 9 more.
      Only travel was checked. To check the numbers, name each run of them in a series column.

      Probably wrong: C1
        | C1   line 46  1893-05-15  -3.1, 60   X-1
        | B14  line 45  1893-05-14  -3.1, -60  14
        | B13  line 44  1893-05-13  -3.1, -60  13
        C1 is 13,311 km from B14, but their dates allow only 1,200 km.
        C1 is 13,311 km from B13, but their dates allow only 1,800 km.
        C1 would fit with coordinates -3.1, -60 (minus sign lost).
            before: B14, 1893-05-14, 0 km away
            after:  no record
        C1 would fit with coordinates 3.1, -60 (both signs wrong).
            before: B14, 1893-05-14, 689 km away
            after:  no record
        Nothing rules out date 1893-06-15 (Roman month misread) for C1, but no record is near it.

      45 records by 1 collector: 1 probably wrong, 0 in doubt, 0 with unusable cells.
      Field numbers not checked: Marlow.

      """,
  }
}
