// These tests run the real main on a simulated machine.
import server/scenarios { CommandResult }
import ./command/runner {
  at_100_km, at_600_then_900_km, catalog_with, from_1850_to_1929, headings, run, run_line,
}

test "a plausible catalog passes, whatever other collectors were doing" with scenarios {
  typed = catalog_with([
    "a,Ada Orr,1923-05-03,1,0,2",
    "b,Bo Li,1923-05-03,0,90,1",
    "c,Ada Orr,1923-05,0,9,3",
  ])
  expect run(typed, at_100_km) == CommandResult {
    stdout: """
      3 records by 2 collectors: 0 probably wrong, 0 in doubt, 0 with unusable cells.
      Not checked, with no other dated record by the collector: b.

      """,
  }
}

const ada_orr = "alias,collector\nA.O.,Ada Orr\n"

test "two continents in a day, under two names" with scenarios {
  typed =
    catalog_with(["a,Ada Orr,1923,1,0,", "b,A.O.,1923-05-03,1,0,", "c,Ada Orr,1923-05-03,0,90,"])
  result = run(typed, at_100_km, ada_orr)
  expect result.exit_code == 1
  expect result.stdout.starts_with("""
    == Ada Orr ==

    Either could be wrong: b or c
      | b  line 3  1923-05-03  1, 0
      | c  line 4  1923-05-03  0, 90
      b is 10,007 km from c, but their dates allow only 100 km.
    """)
  expect not run(typed, at_100_km).stdout.contains("Either")
  expect not run(typed, at_100_km, "alias,collector\n").stdout.contains("Either")
}

test "a partial date that's squeezed out is shown with the records that squeeze it" with scenarios {
  typed = catalog_with(["a,X,1923-05-03,0,1,1", "b,X,1923-05,0,11,2", "c,X,1923-05-20,0,1,3"])
  result = run(typed, at_100_km)
  expect result.stdout.contains("""
    Any of these could be wrong: b, a or c
      | b  line 3  1923-05     0, 11  2
      | a  line 2  1923-05-03  0, 1   1
      | c  line 4  1923-05-20  0, 1   3
      If it's from 1923-05-01 to 1923-05-13, b is 1,111 km from a, but their dates allow only 1,100 km.
      If it's from 1923-05-10 to 1923-05-31, b is 1,111 km from c, but their dates and field numbers allow only 1,100 km.
    """)
}

test "specimens with the same trouble are blamed together" with scenarios {
  typed = catalog_with([
    "a,X,1923-05-03,,,10", "b,X,1923-05-04,,,20", "c,X,1923-05-04,,,20", "d,X,1923-05-05,,,12",
    "e,X,1923-05-06,,,13",
  ])
  result = run(typed, at_100_km)
  expect result.stdout.contains("""
    Probably wrong: b and c
      | b  line 3  1923-05-04    20
      | c  line 4  1923-05-04    20
      | d  line 5  1923-05-05    12
      | e  line 6  1923-05-06    13
      b has a higher field number than d, but an earlier date.
      b has a higher field number than e, but an earlier date.
    """)
}

test "what couldn't be checked is said" with scenarios {
  typed = catalog_with(["a,anon,1923,1,0,", "\u{1b}b,X,spring,1,0,", ",X,1923,,,", "d,X,1293,1,0,"])
  result = run(typed, at_100_km)
  expect result == CommandResult {
    exit_code: 1,
    stdout: """
      == Cells that couldn't be used ==

      Needs a look: \u{fffd}b
        | \u{fffd}b  line 3  spring  1, 0
        The date can't be read.

      4 records by 1 collector: 0 probably wrong, 0 in doubt, 1 with unusable cells.
      Not checked, with no collector: a.
      Not checked, with no date: \u{fffd}b.
      Travel not checked, with no coordinates: line 4.
      Travel not fully checked, with no speed for the date: d.

      """,
  }
}

test "a file that can't be used stops the check" with scenarios {
  files = [("speeds", at_100_km), ("aliases", ada_orr)]
  expect run_line("nowhere --speeds speeds", files)
    == CommandResult { exit_code: 2, stderr: "labelcheck: nowhere: no such file or folder\n" }
  expect run_line("aliases --speeds aliases", files) == CommandResult {
    exit_code: 2,
    stderr: "labelcheck: aliases: line 1: no column is named from\n",
  }

  expect run_line("catalog", files).exit_code == 2
}

const sample_catalog: [u8] = embed "../examples/catalog.csv"
const sample_speeds: [u8] = embed "../examples/speeds.csv"
const sample_aliases: [u8] = embed "../examples/aliases.csv"
const readme: [u8] = embed "../README.md"

test "the sample's report begins as README.md says" with scenarios {
  result = run(sample_catalog.utf8_lossy(), sample_speeds.utf8_lossy(), sample_aliases.utf8_lossy())
  lines = result.stdout.lines().map(line => Text(line))
  expect readme.contains(lines[2..11].map(line => "    {line}\n").join(""))
  expect lines.has(
    "13 records by 2 collectors: 2 probably wrong, 2 in doubt, 1 with unusable cells."
  )
}

test "a name is one collector's, with or without its periods and spaces" with scenarios {
  (one, other) = each(("H.W. Bates", "HW Bates"), ("Le Conte", "LeConte"), ("Ada Orr", "AO"))
  typed = catalog_with(["a,{one},1923-05-03,1,0,", "b,{other},1923-05-03,0,90,"])
  expect run(typed, at_100_km, ada_orr).stdout.contains("Either could be wrong: a or b\n")
}

test "a field number that's read with a prefix of its own is named" with scenarios {
  number = each("702.5", "702.00", "702-1", "\"7,102\"", "N° 702")
  rows = ["a,X,1923-05-03,1,0,101", "b,X,1923-05-04,1,0,{number}", "c,X,1923-05-05,1,0,103"]
  expect run(catalog_with(rows), at_100_km) == CommandResult {
    stdout: """
      3 records by 1 collector: 0 probably wrong, 0 in doubt, 0 with unusable cells.
      Field number only compared with those that have its prefix: b.

      """,
  }
}

test "an empty recordNumber column doesn't hide the field numbers" with scenarios {
  typed = catalog_with(["a,X,1923-05-03,1,0,9,", "b,X,1923-05-04,1,0,2,"], "recordNumber")
  result = run(typed, at_100_km)
  expect result.stdout.contains("a has a higher field number than b, but an earlier date.")
}

test "a sound record isn't blamed for being later than 0000-00-00" with scenarios {
  rows: List<Str> = ["a,X,1923-05-03,1,0,1", "b,X,0000-00-00,0,1,2", "c,X,0000-00-00,0,2,3"]
  expect run(catalog_with(rows), at_100_km).stdout.ends_with("""
    0 probably wrong, 0 in doubt, 2 with unusable cells.
    Not checked, with no date: b and c.
    Not checked, with no other dated record by the collector: a.

    """)
}

test "the aliases can part two names that differ only in their words" with scenarios {
  typed = """
    {headings}
    A1,O. Berg,1893-05-01,59,18,
    A2,o.berg,1893-05-02,59,17,
    A3,Otto Berg,1893-05-03,59,16,
    B1,Oberg,1893-05-02,-34,18,
    B2,OBERG,1893-05-03,-34,19,
    C1,Ob Erg,1893-05-02,10,-60,
    """
  aliases = "alias,collector\nO. Berg,Otto Berg\nOberg,Nils Oberg\n"
  expect run(typed, from_1850_to_1929, aliases) == CommandResult {
    stdout: """
      6 records by 2 collectors: 0 probably wrong, 0 in doubt, 0 with unusable cells.
      Not checked, with no collector: C1.

      """,
  }
}

test "\"NA\" and \"[unknown]\" are nobody, unless an alias says whose they are" with scenarios {
  typed = """
    {headings}
    N1,NA,1893-05-01,59,18,
    N2,NA,1893-05-01,-34,18,
    N3,[unknown],1893-05-01,59,18,
    N4,[Unknown],1893-05-01,-34,18,
    N5,(s. coll.),1893-05-01,59,18,
    N6,no data,1893-05-01,59,18,
    N7,NULL,1893-05-01,59,18,
    M1,Marlow,1893-05-01,-3,-60,
    M2,[illegible],1893-05-02,-3,-60,
    """
  aliases = "alias,collector\n[illegible],Marlow\n"
  expect run(typed, from_1850_to_1929, aliases) == CommandResult {
    stdout: """
      9 records by 1 collector: 0 probably wrong, 0 in doubt, 0 with unusable cells.
      Not checked, with no collector: N1, N2, N3, N4, N5 and 2 more.

      """,
  }
}

test "a number that ends in .0 is compared, and its correction keeps the ending" with scenarios {
  typed = catalog_with([
    "F1,Marlow,1893-05-01,-3,-60,101.0",
    "F2,Marlow,1893-05-02,-3,-60,102",
    "F3,Marlow,1893-05-03,-3,-60,130.0",
    "F4,Marlow,1893-05-04,-3,-60,104.0",
    "F5,Marlow,1893-05-05,-3,-60,105.0",
    "F6,Marlow,1893-05-06,-3,-60,105-2",
  ])
  expect run(typed, from_1850_to_1929) == CommandResult {
    exit_code: 1,
    stdout: """
      == Marlow ==

      Probably wrong: F3
        | F3  line 4  1893-05-03  -3, -60  130.0
        | F4  line 5  1893-05-04  -3, -60  104.0
        | F5  line 6  1893-05-05  -3, -60  105.0
        F3 has a higher field number than F4, but an earlier date.
        F3 has a higher field number than F5, but an earlier date.
        F3 would fit with date 1893-06-03 (Roman month misread).
            before: F6, 1893-05-06, field number 105-2, 0 km away
            after:  no record
        F3 would fit with date 1893-05-30 (two digits swapped).
            before: F6, 1893-05-06, field number 105-2, 0 km away
            after:  no record
        F3 would fit with date 1893-05-08 (digit misread).
            before: F6, 1893-05-06, field number 105-2, 0 km away
            after:  no record
        F3 would fit with field number 103.0 (two digits swapped).
            before: F2, 1893-05-02, field number 102, 0 km away
            after:  F4, 1893-05-04, field number 104.0, 0 km away

      6 records by 1 collector: 1 probably wrong, 0 in doubt, 0 with unusable cells.
      Field number only compared with those that have its prefix: F6.

      """,
  }
}

test "a record that shares its id is named with its line" with scenarios {
  typed = catalog_with([
    "D1,Marlow,1893-05-13,-3,-60,",
    "D2,Marlow,1893-05-14,-3,60,",
    "D2,Marlow,1893-05-15,-3,-60,",
    "D3,Marlow,1893-05-16,-3,-60,",
    "D3,,1893-05-16,-3,-60,",
  ])
  expect run(typed, from_1850_to_1929) == CommandResult {
    exit_code: 1,
    stdout: """
      == Marlow ==

      Probably wrong: D2 (line 3)
        | D2  line 3  1893-05-14  -3, 60
        | D1  line 2  1893-05-13  -3, -60
        | D2  line 4  1893-05-15  -3, -60
        D2 (line 3) is 13,313 km from D1, but their dates allow only 1,200 km.
        D2 (line 3) is 13,313 km from D2 (line 4), but their dates allow only 1,200 km.
        D2 (line 3) would fit with coordinates -3, -60 (minus sign lost).
            before: D1, 1893-05-13, 0 km away
            after:  D2 (line 4), 1893-05-15, 0 km away
        D2 (line 3) would fit with coordinates 3, -60 (both signs wrong).
            before: D1, 1893-05-13, 667 km away
            after:  D2 (line 4), 1893-05-15, 667 km away
        Nothing rules out date 1893-04-14 (Roman month misread) for D2 (line 3), but no record is near it.
        Nothing rules out date 1893-06-14 (Roman month misread) for D2 (line 3), but no record is near it.

      5 records by 1 collector: 1 probably wrong, 0 in doubt, 0 with unusable cells.
      Not checked, with no collector: D3 (line 6).

      """,
  }
}

test "a record that swallowed the next row by a ditto mark is named" with scenarios {
  typed = """
    {headings},remarks
    Q1,Marlow,1893-05-01,-3,-60,,at light
    Q2,Marlow,1893-05-02,,,,"
    Q3,Marlow,1893-05-02,-3,60,,"
    Q4,Marlow,1893-05-03,-3,-60,,"under bark, wet"

    """
  expect run(typed, from_1850_to_1929) == CommandResult {
    stdout: """
      3 records by 1 collector: 0 probably wrong, 0 in doubt, 0 with unusable cells.
      Travel not checked, with no coordinates: Q2.
      Read from several lines, so look for a stray quote mark: Q2.

      """,
  }
}

test "a collector's only dated record is named as not checked" with scenarios {
  typed = """
    {headings}
    L1,Marlow,1893-05-01,-3,-60,
    L2,Marlowe,1893-05-02,-3,60,
    L3,Marlow,1893-05-03,,,
    L4,Hale,,,,
    L5,Hale,1901-06-01,,,
    """
  expect run(typed, from_1850_to_1929) == CommandResult {
    stdout: """
      5 records by 3 collectors: 0 probably wrong, 0 in doubt, 0 with unusable cells.
      Not checked, with no date: L4.
      Not checked, with no other dated record by the collector: L2 and L5.
      Travel not checked, with no coordinates: L3.

      """,
  }
}

test "records at 0, 0 have no coordinates, and get no sound one blamed" with scenarios {
  typed = """
    {headings}
    A,Marlow,1893-05-01,0,0,1
    B,Marlow,1893-05-02,0.0,0.000,2
    C,Marlow,1893-05-03,-3.1,-60,3
    D,Marlow,1893-05-04,-0,0,4
    """
  expect run(typed, from_1850_to_1929) == CommandResult {
    stdout: """
      4 records by 1 collector: 0 probably wrong, 0 in doubt, 0 with unusable cells.
      Travel not checked, with no coordinates: A, B and D.

      """,
  }
}

test "they're in any area, and are shown as typed, but one zero is a coordinate" with scenarios {
  typed = catalog_with([
    "A,Marlow,1893-05-01,-3.1,-60,11",
    "B,Marlow,1893-05-02,0,0,12",
    "C,Marlow,1894-05-03,0,0,13",
    "D,Marlow,1893-05-04,-3.1,-60,14",
    "E,Marlow,1893-05-05,-3.1,-60,15",
    "F,Marlow,1893-05-06,0,-60,16",
  ])
  periods = "collector,from,to,latitude,longitude,within_km\nMarlow,1893,1894,-3.1,-60,500\n"
  expect run(typed, at_600_then_900_km, periods: periods) == CommandResult {
    exit_code: 1,
    stdout: """
      == Marlow ==

      Probably wrong: C
        | C  line 4  1894-05-03  0, 0       13
        | F  line 7  1893-05-06  0, -60     16
        | E  line 6  1893-05-05  -3.1, -60  15
        C has a lower field number than F, but a later date.
        C has a lower field number than E, but a later date.
        C would fit with date 1893-05-03 (year off by one).
            before: B, 1893-05-02, field number 12
            after:  D, 1893-05-04, field number 14
        C would fit with field number 18 (digit misread).
            before: F, 1893-05-06, field number 16
            after:  no record
        Nothing rules out field number 31 (two digits swapped) for C, but no record is near it.
        Nothing rules out field number 73 (digit misread) for C, but no record is near it.

      6 records by 1 collector: 1 probably wrong, 0 in doubt, 0 with unusable cells.
      Travel not checked, with no coordinates: B and C.

      """,
  }
}

test "an area can still be around 0, 0" with scenarios {
  periods = "collector,from,to,latitude,longitude,within_km\nX,1893,1893,0,0,500\n"
  result = run(catalog_with(["a,X,1893,0,10,"]), at_600_then_900_km, periods: periods)
  expect result.stdout.contains("\n  a is 1,111 km from 0, 0, but the period 1893 to 1893 allows")
}
