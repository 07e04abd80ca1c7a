// The corrections that the command prints, in their order and with their neighbors.
import server/scenarios { CommandResult }
import ./runner { at_100_km, at_600_then_900_km, catalog_with, from_1850_to_1929, run }

test "specimens that need one value for different slips are each told their own" with scenarios {
  typed = catalog_with(["a,X,1923-05-25,,,11", "b,X,1923-05-25,,,7", "c,X,1923-05-26,,,1"])
  stdout = run(typed, at_100_km).stdout
  expect stdout.contains("\n  a would fit with field number 1 (digit typed twice).\n")
  expect stdout.contains("\n  b would fit with field number 1 (digit misread).\n")
}

test "a slip is also tried on a date or a place that can't exist" with scenarios {
  typed =
    catalog_with(["a,X,1923-03-24,5,120,1", "b,X,1923-25-03,5,120,2", "c,X,1923-03-26,120.5,5,3"])
  result = run(typed, at_100_km)
  expect result.stdout.contains("""
    Needs a look: b
      | b  line 3  1923-25-03  5, 120  2
      The date isn't on the calendar.
      b would fit with date 1923-03-25 (day and month swapped).
          before: a, 1923-03-24, field number 1, 0 km away
          after:  c, 1923-03-26, field number 3

    Needs a look: c
      | c  line 4  1923-03-26  120.5, 5  3
      The coordinates aren't on the globe.
      c would fit with coordinates 5, 120.5 (latitude and longitude swapped).
          before: a, 1923-03-24, field number 1, 55 km away
          after:  no record

    """)
}

test "a range's true value comes first, and none lasts for centuries" with scenarios {
  typed = catalog_with([
    "T1,Marlow,1893-05-01,-3,-60,1",
    "T2,Marlow,1893-05-02,-3,-60,2",
    "T3,Marlow,1893-06-02/1893-06-04,-3,-60,3",
    "T4,Marlow,1893-05-05,-3,-60,4",
    "T5,Marlow,1893-05-06,-3,-60,5",
  ])
  expect run(typed, from_1850_to_1929) == CommandResult {
    exit_code: 1,
    stdout: """
      == Marlow ==

      Probably wrong: T3
        | T3  line 4  1893-06-02/1893-06-04  -3, -60  3
        | T5  line 6  1893-05-06             -3, -60  5
        | T4  line 5  1893-05-05             -3, -60  4
        T3 has a lower field number than T5, but a later date.
        T3 has a lower field number than T4, but a later date.
        T3 would fit with date 1893-05-02/1893-05-04 (Roman month misread).
            before: T2, 1893-05-02, field number 2, 0 km away
            after:  T4, 1893-05-05, field number 4, 0 km away
        T3 would fit with field number 8 (digit misread).
            before: T5, 1893-05-06, field number 5, 0 km away
            after:  no record
        T3 would fit with date 1893-05-02/1893-06-04 (Roman month misread).
            before: T2, 1893-05-02, field number 2, 0 km away
            after:  T4, 1893-05-05, field number 4, 0 km away

      5 records by 1 collector: 1 probably wrong, 0 in doubt, 0 with unusable cells.

      """,
  }
}

test "a range is only moved as a whole, or stretched by up to 31 days" with scenarios {
  typed = catalog_with([
    "T1,Marlow,1893-05-01,-3,-60,",
    "T2,Marlow,1893-05-02/1893-05-04,-3,60,",
    "T3,Marlow,1893-05-05,-3,-60,",
    "T4,Marlow,1893-05-06,-3,-60,",
  ])
  expect run(typed, from_1850_to_1929) == CommandResult {
    exit_code: 1,
    stdout: """
      == Marlow ==

      Probably wrong: T2
        | T2  line 3  1893-05-02/1893-05-04  -3, 60
        | T1  line 2  1893-05-01             -3, -60
        | T3  line 4  1893-05-05             -3, -60
        T2 is 13,313 km from T1, but their dates allow only 2,400 km.
        T2 is 13,313 km from T3, but their dates allow only 2,400 km.
        T2 would fit with coordinates -3, -60 (minus sign lost).
            before: T1, 1893-05-01, 0 km away
            after:  T3, 1893-05-05, 0 km away
        T2 would fit with coordinates 3, -60 (both signs wrong).
            before: T1, 1893-05-01, 667 km away
            after:  T3, 1893-05-05, 667 km away
        Nothing rules out date 1893-04-02/1893-04-04 (Roman month misread) for T2, but no record is near it.
        Nothing rules out date 1893-06-02/1893-06-04 (Roman month misread) for T2, but no record is near it.
        Nothing rules out date 1893-04-02/1893-05-04 (Roman month misread) for T2, but no record is near it.
        Nothing rules out date 1893-05-02/1893-06-04 (Roman month misread) for T2, but no record is near it.

      4 records by 1 collector: 1 probably wrong, 0 in doubt, 0 with unusable cells.

      """,
  }
}

test "a range that runs backward gets a short correction" with scenarios {
  typed = catalog_with([
    "T1,Marlow,1893-12-27,-3,-60,1",
    "T2,Marlow,1893-12-28/1893-01-03,-3,-60,2",
    "T3,Marlow,1894-01-04,-3,-60,3",
  ])
  expect run(typed, from_1850_to_1929) == CommandResult {
    exit_code: 1,
    stdout: """
      == Cells that couldn't be used ==

      Needs a look: T2
        | T2  line 3  1893-12-28/1893-01-03  -3, -60  2
        The date isn't on the calendar.
        T2 would fit with date 1893-12-28/1894-01-03 (year off by one).
            before: T1, 1893-12-27, field number 1, 0 km away
            after:  T3, 1894-01-04, field number 3, 0 km away

      3 records by 1 collector: 0 probably wrong, 0 in doubt, 1 with unusable cells.
      Not checked, with no date: T2.

      """,
  }
}

test "both years of a range move together" with scenarios {
  typed = catalog_with([
    "T1,Marlow,1893-12-26,-3,-60,20",
    "T2,Marlow,1893-12-27,-3,-60,21",
    "T3,Marlow,1894-12-28/1895-01-03,-3,-60,22",
    "T4,Marlow,1894-01-04,-3,-60,23",
    "T5,Marlow,1894-01-06,-3,-60,24",
  ])
  expect run(typed, from_1850_to_1929) == CommandResult {
    exit_code: 1,
    stdout: """
      == Marlow ==

      Probably wrong: T3
        | T3  line 4  1894-12-28/1895-01-03  -3, -60  22
        | T5  line 6  1894-01-06             -3, -60  24
        | T4  line 5  1894-01-04             -3, -60  23
        T3 has a lower field number than T5, but a later date.
        T3 has a lower field number than T4, but a later date.
        T3 would fit with date 1893-12-28/1894-01-03 (year off by one).
            before: T2, 1893-12-27, field number 21, 0 km away
            after:  T4, 1894-01-04, field number 23, 0 km away

      5 records by 1 collector: 1 probably wrong, 0 in doubt, 0 with unusable cells.

      """,
  }
}

test "a month-only neighbor keeps a date from being left out as too far off" with scenarios {
  typed = catalog_with([
    "M1,Marlow,1899-12,-21,-44,49",
    "M2,Marlow,1899-04-12,-22,-43,51",
  ])
  expect run(typed, from_1850_to_1929) == CommandResult {
    exit_code: 1,
    stdout: """
      == Marlow ==

      Either could be wrong: M2 or M1
        | M2  line 3  1899-04-12  -22, -43  51
        | M1  line 2  1899-12     -21, -44  49
        M2 has a higher field number than M1, but an earlier date.
        M2 would fit with date 1899-12-04 (day and month swapped).
            before: M1, 1899-12, field number 49, 151 km away
            after:  no record
        Nothing rules out date 1900-04-12 (year off by one) for M2, but no record is near it.
        Nothing rules out field number 15 (two digits swapped) for M2, but no record is near it.
        Nothing rules out date 1898-12 (year off by one) for M1, but no record is near it.
        Nothing rules out field number 94 (two digits swapped) for M1, but no record is near it.
        Nothing rules out field number 99 (digit misread) for M1, but no record is near it.

      2 records by 1 collector: 0 probably wrong, 2 in doubt, 0 with unusable cells.

      """,
  }
}

test "month-only records are shown on both sides of a correction" with scenarios {
  typed = catalog_with([
    "M1,Marlow,1893-05,-33,-70,20",
    "M2,Marlow,1893-05-16,-33,70,21",
    "M3,Marlow,1893-05,-34,-71,22",
  ])
  expect run(typed, from_1850_to_1929) == CommandResult {
    exit_code: 1,
    stdout: """
      == Marlow ==

      Probably wrong: M2
        | M2  line 3  1893-05-16  -33, 70   21
        | M1  line 2  1893-05     -33, -70  20
        | M3  line 4  1893-05     -34, -71  22
        M2 is 11,565 km from M1, but their dates allow only 9,600 km.
        M2 is 11,523 km from M3, but their dates allow only 9,600 km.
        M2 would fit with coordinates -33, -70 (minus sign lost).
            before: M1, 1893-05, field number 20, 0 km away
            after:  M3, 1893-05, field number 22, 144 km away
        M2 would fit with coordinates -33, 7 (decimal point misplaced).
            before: M1, 1893-05, field number 20, 6,999 km away
            after:  M3, 1893-05, field number 22, 7,040 km away
        M2 would fit with coordinates 33, -70 (both signs wrong).
            before: M1, 1893-05, field number 20, 7,338 km away
            after:  M3, 1893-05, field number 22, 7,450 km away

      3 records by 1 collector: 1 probably wrong, 0 in doubt, 0 with unusable cells.

      """,
  }
}

test "an exact neighbor is shown ahead of a month that began before it" with scenarios {
  typed = catalog_with([
    "M1,Marlow,1893-05,-33,-70,",
    "M2,Marlow,1893-05-14,-33,-71,",
    "M3,Marlow,1893-05-16,33,-71,",
    "M4,Marlow,1893-05-17,-34,-71,",
  ])
  expect run(typed, from_1850_to_1929) == CommandResult {
    exit_code: 1,
    stdout: """
      == Marlow ==

      Probably wrong: M3
        | M3  line 4  1893-05-16  33, -71
        | M4  line 5  1893-05-17  -34, -71
        | M2  line 3  1893-05-14  -33, -71
        M3 is 7,450 km from M4, but their dates allow only 1,200 km.
        M3 is 7,338 km from M2, but their dates allow only 1,800 km.
        M3 would fit with coordinates -33, -71 (minus sign lost).
            before: M2, 1893-05-14, 0 km away
            after:  M4, 1893-05-17, 111 km away
        Nothing rules out date 1893-04-16 (Roman month misread) for M3, but no record is near it.
        Nothing rules out date 1893-06-16 (Roman month misread) for M3, but no record is near it.

      4 records by 1 collector: 1 probably wrong, 0 in doubt, 0 with unusable cells.

      """,
  }
}

test "specimens that are blamed together don't share a side that's empty for only one"
    with scenarios {
  typed = catalog_with([
    "a,X,1893-01-16,-33,70,20",
    "b,X,1893-01,-33,-70,21",
    "c,X,1893-01,-34,-71,22",
    "d,X,1893-01-16,-33,70,23",
    "e,X,1893-01-17,-34,-71,24",
    "f,X,1893-01-18,-34,-71,25",
  ])
  expect run(typed, from_1850_to_1929) == CommandResult {
    exit_code: 1,
    stdout: """
      == X ==

      Probably wrong: a and d
        | a  line 2  1893-01-16  -33, 70   20
        | d  line 5  1893-01-16  -33, 70   23
        | e  line 6  1893-01-17  -34, -71  24
        | f  line 7  1893-01-18  -34, -71  25
        a is 11,523 km from e, but their dates allow only 1,200 km.
        a is 11,523 km from f, but their dates allow only 1,800 km.
        a would fit with coordinates -33, -70 (minus sign lost).
            before: no record
            after:  e, 1893-01-17, field number 24, 144 km away
        d would fit with coordinates -33, -70 (minus sign lost).
            before: c, 1893-01, field number 22, 144 km away
            after:  e, 1893-01-17, field number 24, 144 km away

      6 records by 1 collector: 2 probably wrong, 0 in doubt, 0 with unusable cells.

      """,
  }
}

test "a number is corrected within its series, and keeps its prefix and its letter" with scenarios {
  typed = """
    id,collector,date,latitude,longitude,field_number,series
    S1,Marlow,1893-05-01,-3,-60,HB-11,1893
    S2,Marlow,1893-05-02,-3,-60,HB-122a,1893
    S3,Marlow,1893-05-03,-3,-60,hb 13,1893
    S4,Marlow,1893-05-04,-3,-60,HB-14,1893
    S5,Marlow,1894-05-01,-3,-60,HB-1,1894
    S6,Marlow,1894-05-02,-3,-60,HB-2,1894

    """
  expect run(typed, at_600_then_900_km) == CommandResult {
    exit_code: 1,
    stdout: """
      == Marlow ==

      Probably wrong: S2
        | S2  line 3  1893-05-02  -3, -60  HB-122a
        | S3  line 4  1893-05-03  -3, -60  hb 13
        | S4  line 5  1893-05-04  -3, -60  HB-14
        S2 has a higher field number than S3, but an earlier date.
        S2 has a higher field number than S4, but an earlier date.
        S2 would fit with date 1894-05-02 (year off by one).
            before: S6, 1894-05-02, field number HB-2, 0 km away
            after:  no record
        S2 would fit with date 1893-06-02 (Roman month misread).
            before: S4, 1893-05-04, field number HB-14, 0 km away
            after:  S5, 1894-05-01, field number HB-1, 0 km away
        S2 would fit with date 1893-05-20 (two digits swapped).
            before: S4, 1893-05-04, field number HB-14, 0 km away
            after:  S5, 1894-05-01, field number HB-1, 0 km away
        S2 would fit with field number HB-12a (digit typed twice).
            before: S1, 1893-05-01, field number HB-11, 0 km away
            after:  S3, 1893-05-03, field number hb 13, 0 km away

      6 records by 1 collector: 1 probably wrong, 0 in doubt, 0 with unusable cells.

      """,
  }
}
