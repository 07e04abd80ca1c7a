// How the command takes odd cells and columns.
import server/scenarios { CommandResult }
import ./runner { at_100_km, at_600_then_900_km, catalog_with, from_1850_to_1929, headings, run }

test "an empty recordNumber column doesn't hide the field numbers" with scenarios {
  typed = catalog_with(["a,X,1923-05-03,1,0,9,", "b,X,1923-05-04,1,0,2,"], "recordNumber")
  result = run(typed, at_100_km)
  expect result.stdout.contains("a has a higher field number than b, but an earlier date.")
}

test "a sound record isn't blamed for being later than 0000-00-00" with scenarios {
  rows: List<Str> = ["a,X,1923-05-03,1,0,1", "b,X,0000-00-00,0,1,2", "c,X,0000-00-00,0,2,3"]
  expect run(catalog_with(rows), at_100_km).stdout.ends_with("""
    0 probably wrong, 0 in doubt, 2 with unusable cells.
    Not checked, with no date: b and c.
    Not checked, with no other dated record by the collector: a.

    """)
}

test "a field number that's read with a prefix of its own is named" with scenarios {
  number = each("702.5", "702.00", "702-1", "\"7,102\"", "N° 702")
  rows = ["a,X,1923-05-03,1,0,101", "b,X,1923-05-04,1,0,{number}", "c,X,1923-05-05,1,0,103"]
  expect run(catalog_with(rows), at_100_km) == CommandResult {
    stdout: """
      3 records by 1 collector: 0 probably wrong, 0 in doubt, 0 with unusable cells.
      Field number only compared with those that have its prefix: b.

      """,
  }
}

test "a number that ends in .0 is compared, and its correction keeps the ending" with scenarios {
  typed = catalog_with([
    "F1,Marlow,1893-05-01,-3,-60,101.0",
    "F2,Marlow,1893-05-02,-3,-60,102",
    "F3,Marlow,1893-05-03,-3,-60,130.0",
    "F4,Marlow,1893-05-04,-3,-60,104.0",
    "F5,Marlow,1893-05-05,-3,-60,105.0",
    "F6,Marlow,1893-05-06,-3,-60,105-2",
  ])
  expect run(typed, from_1850_to_1929) == CommandResult {
    exit_code: 1,
    stdout: """
      == Marlow ==

      Probably wrong: F3
        | F3  line 4  1893-05-03  -3, -60  130.0
        | F4  line 5  1893-05-04  -3, -60  104.0
        | F5  line 6  1893-05-05  -3, -60  105.0
        F3 has a higher field number than F4, but an earlier date.
        F3 has a higher field number than F5, but an earlier date.
        F3 would fit with date 1893-06-03 (Roman month misread).
            before: F6, 1893-05-06, field number 105-2, 0 km away
            after:  no record
        F3 would fit with date 1893-05-30 (two digits swapped).
            before: F6, 1893-05-06, field number 105-2, 0 km away
            after:  no record
        F3 would fit with date 1893-05-08 (digit misread).
            before: F6, 1893-05-06, field number 105-2, 0 km away
            after:  no record
        F3 would fit with field number 103.0 (two digits swapped).
            before: F2, 1893-05-02, field number 102, 0 km away
            after:  F4, 1893-05-04, field number 104.0, 0 km away

      6 records by 1 collector: 1 probably wrong, 0 in doubt, 0 with unusable cells.
      Field number only compared with those that have its prefix: F6.

      """,
  }
}

test "records at 0, 0 have no coordinates, and get no sound one blamed" with scenarios {
  typed = """
    {headings}
    A,Marlow,1893-05-01,0,0,1
    B,Marlow,1893-05-02,0.0,0.000,2
    C,Marlow,1893-05-03,-3.1,-60,3
    D,Marlow,1893-05-04,-0,0,4
    """
  expect run(typed, from_1850_to_1929) == CommandResult {
    stdout: """
      4 records by 1 collector: 0 probably wrong, 0 in doubt, 0 with unusable cells.
      Travel not checked, with no coordinates: A, B and D.

      """,
  }
}

test "they're in any area, and are shown as typed, but one zero is a coordinate" with scenarios {
  typed = catalog_with([
    "A,Marlow,1893-05-01,-3.1,-60,11",
    "B,Marlow,1893-05-02,0,0,12",
    "C,Marlow,1894-05-03,0,0,13",
    "D,Marlow,1893-05-04,-3.1,-60,14",
    "E,Marlow,1893-05-05,-3.1,-60,15",
    "F,Marlow,1893-05-06,0,-60,16",
  ])
  periods = "collector,from,to,latitude,longitude,within_km\nMarlow,1893,1894,-3.1,-60,500\n"
  expect run(typed, at_600_then_900_km, periods: periods) == CommandResult {
    exit_code: 1,
    stdout: """
      == Marlow ==

      Probably wrong: C
        | C  line 4  1894-05-03  0, 0       13
        | F  line 7  1893-05-06  0, -60     16
        | E  line 6  1893-05-05  -3.1, -60  15
        C has a lower field number than F, but a later date.
        C has a lower field number than E, but a later date.
        C would fit with date 1893-05-03 (year off by one).
            before: B, 1893-05-02, field number 12
            after:  D, 1893-05-04, field number 14
        C would fit with field number 18 (digit misread).
            before: F, 1893-05-06, field number 16
            after:  no record
        Nothing rules out field number 31 (two digits swapped) for C, but no record is near it.
        Nothing rules out field number 73 (digit misread) for C, but no record is near it.

      6 records by 1 collector: 1 probably wrong, 0 in doubt, 0 with unusable cells.
      Travel not checked, with no coordinates: B and C.

      """,
  }
}

test "an area can still be around 0, 0" with scenarios {
  periods = "collector,from,to,latitude,longitude,within_km\nX,1893,1893,0,0,500\n"
  result = run(catalog_with(["a,X,1893,0,10,"]), at_600_then_900_km, periods: periods)
  expect result.stdout.contains("\n  a is 1,111 km from 0, 0, but the period 1893 to 1893 allows")
}

test "a Darwin Core export with semicolons and decimal commas is read" with scenarios {
  typed = """
    id;catalogNumber;recordedBy;eventDate;decimalLatitude;decimalLongitude;recordNumber;locality
    71;B1;Otto Berg;1911-08-13;59,86;17,64;;Uppsala
    72;B2;Otto Berg;14.viii.1911;17,64;59,86;;Uppsala
    73;B3;Otto Berg;1911-08-15;59,33;18,07;;Stockholm

    """
  expect run(typed, at_600_then_900_km) == CommandResult {
    exit_code: 1,
    stdout: """
      == Otto Berg ==

      Probably wrong: B2
        | B2  line 3  14.viii.1911  17,64, 59,86    Uppsala
        | B1  line 2  1911-08-13    59,86, 17,64    Uppsala
        | B3  line 4  1911-08-15    59,33, 18,07    Stockholm
        B2 is 5,775 km from B1, but their dates allow only 1,800 km.
        B2 is 5,721 km from B3, but their dates allow only 1,800 km.
        B2 would fit with coordinates 59.86, 17.64 (latitude and longitude swapped).
            before: B1, 1911-08-13, 0 km away
            after:  B3, 1911-08-15, 63 km away
        Nothing rules out date 1911-07-14 (Roman month misread) for B2, but no record is near it.
        Nothing rules out date 1911-03-14 (digit misread) for B2, but no record is near it.

      3 records by 1 collector: 1 probably wrong, 0 in doubt, 0 with unusable cells.
      Column not read: id, since catalogNumber was read in its place.

      """,
  }
}

test "each unusable cell is named, and a record with no id goes by its line" with scenarios {
  typed = """
    id,collector,date,latitude,longitude,field_number
    U1,Marlow,1893-05-01,5,120,1
    ,Marlow,3.5.1893,3.1S,60W,lost
    U3,Marlow,1893-05-02,120.5,5,s.n.
    U4,Marlow,1893-05-03,5,120.5,4

    """
  expect run(typed, at_600_then_900_km) == CommandResult {
    exit_code: 1,
    stdout: """
      == Cells that couldn't be used ==

      Needs a look: line 3
        |   line 3  3.5.1893  3.1S, 60W  lost
        The date can't be read.
        The coordinates can't be read.
        The field number can't be read.

      Needs a look: U3
        | U3  line 4  1893-05-02  120.5, 5  s.n.
        The coordinates aren't on the globe.
        U3 would fit with coordinates 5, 120.5 (latitude and longitude swapped).
            before: U1, 1893-05-01, field number 1, 55 km away
            after:  U4, 1893-05-03, field number 4, 0 km away

      4 records by 1 collector: 0 probably wrong, 0 in doubt, 2 with unusable cells.
      Not checked, with no date: line 3.
      Travel not checked, with no coordinates: U3.

      """,
  }
}

test "zeros fill a cell when the rows and columns are chosen" with scenarios {
  typed = """
    id,collector,date,latitude,longitude,field_number,decimalLatitude,decimalLongitude
    Z1,Marlow,1893-05-01,0,0,,-3,-60
    Z2,Marlow,1893-05-02,0,0,,-3,-60
    ,,,0,0,,,

    """
  expect run(typed, at_600_then_900_km) == CommandResult {
    stdout: """
      3 records by 1 collector: 0 probably wrong, 0 in doubt, 0 with unusable cells.
      Not checked, with no collector: line 4.
      Travel not checked, with no coordinates: Z1 and Z2.
      Column not read: decimalLatitude, since latitude was read in its place.
      Column not read: decimalLongitude, since longitude was read in its place.

      """,
  }
}
