// What the command prints when it's given the collectors' periods.
import server/scenarios { CommandResult }
import ./runner { at_100_km, at_600_then_900_km, catalog_with, run }

test "part of an area stops the check" with scenarios {
  typed = catalog_with([
    "G1,Marlow,1893-04-20,-3.12,-60.02,",
    "G2,Marlow,1893-06-20,-3.12,-60.02,",
    "G3,Marlow,1893-08-20,-3.12,-60.02,",
  ])
  periods = """
    collector,from,to,latitude,longitude,within_km
    Marlow,1880,1931,,,
    Marlow,1893-04,1893-08,-3.1,-60.0,
    """
  expect run(typed, at_600_then_900_km, periods: periods) == CommandResult {
    exit_code: 2,
    stderr: "labelcheck: periods: line 3: an area needs all of latitude, longitude and within_km\n",
  }
}

test "records after their collector's death are blamed, under any alias" with scenarios {
  typed = catalog_with([
    "C1,E. Marlow,1893-05-01,-3.12,-60.02,",
    "C2,E. Marlow,1893-05-02,-3.12,-60.02,",
    "C3,E. Marlow,1993-05-03,-3.28,-60.19,",
    "C4,E. Marlow,1993-05-03,-3.28,-60.19,",
    "C5,E. Marlow,1893-05-04,-3.3,-60.62,",
  ])
  periods = """
    collector,from,to
    "Marlow, E.",1880,1931
    """
  aliases = "alias,collector\nE. Marlow,Edith Marlow\n\"Marlow, E.\",Edith Marlow\n"
  expect run(typed, at_600_then_900_km, aliases, periods) == CommandResult {
    exit_code: 1,
    stdout: """
      == Edith Marlow ==

      Probably wrong: C3 and C4
        | C3  line 4  1993-05-03  -3.28, -60.19
        | C4  line 5  1993-05-03  -3.28, -60.19
        C3 is outside its collector's periods. The nearest is 1880 to 1931.
        C3 and C4 would fit with date 1893-05-03 (wrong century).
            before: C2, 1893-05-02, 25 km away
            after:  C5, 1893-05-04, 47 km away

      5 records by 1 collector: 2 probably wrong, 0 in doubt, 0 with unusable cells.

      """,
  }
}

test "two records outside the periods don't outvote the one inside, and get their dates"
    with scenarios {
  typed = catalog_with([
    "B1,Marlow,1923-08-20,-3.12,-60.02,20",
    "B2,Marlow,1823-08-22,-3.12,-60.02,21",
    "B3,Marlow,1823-08-24,-3.28,-60.19,22",
    "L1,Okafor,1990-12,6.45,3.39,",
  ])
  periods = """
    collector,from,to
    Marlow,1920,1925
    Okafor,1885,1895
    """
  expect run(typed, at_600_then_900_km, periods: periods) == CommandResult {
    exit_code: 1,
    stdout: """
      == Marlow ==

      Probably wrong: B2
        | B2  line 3  1823-08-22  -3.12, -60.02  21
        B2 is outside its collector's periods. The nearest is 1920 to 1925.
        B2 would fit with date 1923-08-22 (wrong century).
            before: B1, 1923-08-20, field number 20, 0 km away
            after:  no record

      Probably wrong: B3
        | B3  line 4  1823-08-24  -3.28, -60.19  22
        B3 is outside its collector's periods. The nearest is 1920 to 1925.
        B3 would fit with date 1923-08-24 (wrong century).
            before: B1, 1923-08-20, field number 20, 25 km away
            after:  no record

      == Okafor ==

      Probably wrong: L1
        | L1  line 5  1990-12  6.45, 3.39
        L1 is outside its collector's periods. The nearest is 1885 to 1895.
        Nothing rules out date 1890-12 (wrong century) for L1, but no record is near it.

      4 records by 2 collectors: 3 probably wrong, 0 in doubt, 0 with unusable cells.

      """,
  }
}

test "of two periods that are as near, the first row's is named" with scenarios {
  typed = catalog_with([
    "G1,Marlow,1893-04-20,-3.12,-60.02,",
    "G2,Marlow,1893-06-20,-3.12,-60.02,",
    "G3,Marlow,1893-08-20,-3.12,-60.02,",
  ])
  periods = """
    collector,from,to
    Marlow,11.viii.1893,1893-09
    Marlow,1893-03,1893-04-29
    """
  expect run(typed, at_600_then_900_km, periods: periods) == CommandResult {
    exit_code: 1,
    stdout: """
      == Marlow ==

      Probably wrong: G2
        | G2  line 3  1893-06-20  -3.12, -60.02
        G2 is outside its collector's periods. The nearest is 11.viii.1893 to 1893-09.
        G2 would fit with date 1893-04-20 (Roman month misread).
            before: G1, 1893-04-20, 0 km away
            after:  G3, 1893-08-20, 0 km away

      3 records by 1 collector: 1 probably wrong, 0 in doubt, 0 with unusable cells.

      """,
  }
}

test "a record far from its expedition is blamed, whatever a lifetime covers" with scenarios {
  typed = catalog_with([
    "A1,Marlow,1893-05-01,-3.12,-60.02,",
    "A2,Marlow,1893-07,-3.35,64.71,",
    "A3,Marlow,1893-08-20,-3.35,-64.71,",
    "A4,Marlow,1893-08-25,,,",
    "A5,Marlow,1893,51.5,-0.1,",
  ])
  periods = """
    collector,from,to,latitude,longitude,within_km
    Marlow,1880,1931,,,
    Marlow,1893-04,1893-08,-3.1,-60.0,523
    """
  expect run(typed, at_600_then_900_km, periods: periods) == CommandResult {
    exit_code: 1,
    stdout: """
      == Marlow ==

      Probably wrong: A2
        | A2  line 3  1893-07  -3.35, 64.71
        A2 is 13,828 km from -3.1, -60.0, but the period 1893-04 to 1893-08 allows only 523 km.
        A2 would fit with coordinates -3.35, -64.71 (minus sign lost).
            before: A1, 1893-05-01, 521 km away
            after:  A3, 1893-08-20, 0 km away
        Nothing rules out date 1894-07 (year off by one) for A2, but no record is near it.
        Nothing rules out date 1898-07 (digit misread) for A2, but no record is near it.
        Nothing rules out date 1893-01 (digit misread) for A2, but no record is near it.
        Nothing rules out date 1892-07 (year off by one) for A2, but no record is near it.

      5 records by 1 collector: 1 probably wrong, 0 in doubt, 0 with unusable cells.
      Travel not checked, with no coordinates: A4.

      """,
  }
}

test "of the areas for a record's days, the one that it misses by least is named" with scenarios {
  // The second area's point is the nearest, and the last two are each missed by 111 km.
  periods = """
    collector,from,to,latitude,longitude,within_km
    X,1893-06,1893-06,0,20,5
    X,1893,1893,0,25,100
    X,1893-04,1.v.1893,0.0,30.0,1000
    X,1893-05,1893-05,0,10,1000
    """
  result = run(catalog_with(["a,X,1893-05,0,20,"]), at_600_then_900_km, periods: periods)
  expect result.stdout.contains(
    "\n  a is 1,111 km from 0.0, 30.0, but the period 1893-04 to 1.v.1893 allows only 1000 km.\n"
  )
}

test "corrections and repairs stay within the periods" with scenarios {
  typed = catalog_with([
    "K1,Lindqvist,1911-08-14,59.86,17.64,",
    "K2,Lindqvist,1911-08-14,-1.29,36.82,",
    "K3,Lindqvist,1911-25-07,59.86,17.64,",
    "K4,Lindqvist,1911-25-03,59.86,17.64,",
  ])
  periods = """
    collector,from,to
    Lindqvist,1911-07,1911-12
    """
  expect run(typed, at_600_then_900_km, periods: periods) == CommandResult {
    exit_code: 1,
    stdout: """
      == Lindqvist ==

      Either could be wrong: K1 or K2
        | K1  line 2  1911-08-14  59.86, 17.64
        | K2  line 3  1911-08-14  -1.29, 36.82
        K1 is 7,000 km from K2, but their dates allow only 900 km.
        Nothing rules out date 1911-07-14 (Roman month misread) for K1, but no record is near it.
        Nothing rules out date 1911-07-14 (Roman month misread) for K2, but no record is near it.

      == Cells that couldn't be used ==

      Needs a look: K3
        | K3  line 4  1911-25-07  59.86, 17.64
        The date isn't on the calendar.
        K3 would fit with date 1911-07-25 (day and month swapped).
            before: no record
            after:  K1, 1911-08-14, 0 km away

      Needs a look: K4
        | K4  line 5  1911-25-03  59.86, 17.64
        The date isn't on the calendar.

      4 records by 1 collector: 0 probably wrong, 2 in doubt, 2 with unusable cells.
      Not checked, with no date: K3 and K4.

      """,
  }
}

test "a date far from all others isn't suggested for a covered record, or as a repair"
    with scenarios {
  rows = ["a,X,1893-05-03,1,0,", "b,X,1893-05-03,0,90,", "c,X,1899-25-03,1,0,"]
  periods = "collector,from,to\nX,1880,1931\n"
  stdout = run(catalog_with(rows), at_600_then_900_km, periods: periods).stdout
  expect stdout.contains("date 1893-06-03")
  expect not stdout.contains("date 1898-05-03") and not stdout.contains("date 1899-03-25")
}

test "a partly covered date is compared by its covered days, and the finding says so"
    with scenarios {
  typed = catalog_with([
    "N1,Marlow,1893-05-09,-3.12,-60.02,30",
    "N2,Marlow,1893-05,-3.28,-60.19,20",
  ])
  periods = """
    collector,from,to,latitude,longitude,within_km
    Marlow,1893-05-01,1893-05-09,-3.12,-60.02,10
    Marlow,1893-05-10,1893-06,,,
    """
  expect run(typed, at_600_then_900_km, periods: periods) == CommandResult {
    exit_code: 1,
    stdout: """
      == Marlow ==

      Either could be wrong: N1 or N2
        | N1  line 2  1893-05-09  -3.12, -60.02  30
        | N2  line 3  1893-05     -3.28, -60.19  20
        By the periods, N2 can only be from 1893-05-10 to 1893-05-31.
        N1 has a higher field number than N2, but an earlier date.
        N1 would fit with date 1893-06-09 (Roman month misread).
            before: N2, 1893-05, field number 20, 25 km away
            after:  no record
        Nothing rules out field number 03 (two digits swapped) for N1, but no record is near it.
        No common slip would make N2 fit.

      2 records by 1 collector: 0 probably wrong, 2 in doubt, 0 with unusable cells.

      """,
  }
}

test "shortened witnesses are named in the table's order, and a single day once" with scenarios {
  rows = ["a,X,1893,1,0,", "b,X,1893-04/1893-05-01,0,1,", "c,X,1893-05-02,0,90,"]
  periods = "collector,from,to\nX,1893-05-01,1893-05-03\n"
  result = run(catalog_with(rows), at_600_then_900_km, periods: periods)
  expect result.stdout.contains("""
    Probably wrong: c
      | c  line 4  1893-05-02          0, 90
      | b  line 3  1893-04/1893-05-01  0, 1
      | a  line 2  1893                1, 0
      By the periods, b can only be from 1893-05-01.
      By the periods, a can only be from 1893-05-01 to 1893-05-03.
      c is 9,896 km from b, but their dates allow only 1,200 km.
      c is 10,007 km from a, but their dates allow only 1,200 km.
    """)
}

test "a shortened date only needs a speed for the days that are left" with scenarios {
  typed = catalog_with(["a,X,1999/2000,1,0,", "b,Y,1999/2000,1,0,"])
  periods = "collector,from,to\nX,1990,1999\nY,1990,2000\n"
  expect run(typed, at_100_km, periods: periods).stdout
    .ends_with("cells.\nTravel not fully checked, with no speed for the date: b.\n")
}

test "a lone record counts as checked if its collector has periods" with scenarios {
  typed = catalog_with([
    "P1,Marlow,1880-01-01,51.5,-0.1,1",
    "P2,Marlow,1899-12-31,51.5,-0.1,2",
    "P3,Okafor,1895,6.45,3.39,",
    "P4,Lindqvist,1911-08-14,59.86,17.64,",
    "P5,unknown,1902,48.21,16.37,",
    "P6,Marlow,1899-12-31/1900-01-05,51.5,-0.1,X-3",
  ])
  periods = """
    Collector,From,To,source
    marlow,1880,1899,obituary
    Okafor,1885,1895-01-01,
    Lindquist,1900,1905,
    unknown,1800,1801,
    """
  expect run(typed, at_600_then_900_km, periods: periods) == CommandResult {
    stdout: """
      6 records by 3 collectors: 0 probably wrong, 0 in doubt, 0 with unusable cells.
      Not checked, with no collector: P5.
      Not checked, with no other dated record by the collector: P4.
      No periods for the collector: P4.
      Periods for nobody in the catalog: line 4 and line 5.
      Field number only compared with those that have its prefix: P6.

      """,
  }
}

test "the notes on periods name five and count the rest" with scenarios {
  typed = catalog_with([
    "a,X,1901,1,0,", "b,Y,1901,1,0,", "c,X,1902,,,", "d,Y,1902,1,0,", "e,X,,1,0,",
    "f,X,1903,1,0,", "g,Y,1903,1,0,", "h,Z,,1,0,",
  ])
  periods = "collector,from,to\nZ,1900,1910\n{"W,1900,1910\n".repeat(7)}"
  expect run(typed, at_600_then_900_km, periods: periods) == CommandResult {
    stdout: """
      8 records by 3 collectors: 0 probably wrong, 0 in doubt, 0 with unusable cells.
      Not checked, with no date: e and h.
      Travel not checked, with no coordinates: c.
      No periods for the collector: a, b, c, d, f and 1 more.
      Periods for nobody in the catalog: line 3, line 4, line 5, line 6, line 7 and 2 more.

      """,
  }
}

test "a record with no covered day still gets the notes on its cells" with scenarios {
  rows = ["a,X,1893,1,0,1", "b,X,1894,1,0,2", "c,X,1993,,,B3"]
  periods = "collector,from,to\nX,1880,1931\n"
  expect run(catalog_with(rows), at_600_then_900_km, periods: periods).stdout.ends_with("""
    1 probably wrong, 0 in doubt, 0 with unusable cells.
    Travel not checked, with no coordinates: c.
    Field number only compared with those that have its prefix: c.

    """)
}
