// What the command says under the summary, of the records that it couldn't check.
import server/scenarios { CommandResult }
import ./runner { at_100_km, at_600_then_900_km, catalog_with, from_1850_to_1929, headings, run }

test "what couldn't be checked is said" with scenarios {
  typed = catalog_with(["a,anon,1923,1,0,", "\u{1b}b,X,spring,1,0,", ",X,1923,,,", "d,X,1293,1,0,"])
  result = run(typed, at_100_km)
  expect result == CommandResult {
    exit_code: 1,
    stdout: """
      == Cells that couldn't be used ==

      Needs a look: \u{fffd}b
        | \u{fffd}b  line 3  spring  1, 0
        The date can't be read.

      4 records by 1 collector: 0 probably wrong, 0 in doubt, 1 with unusable cells.
      Not checked, with no collector: a.
      Not checked, with no date: \u{fffd}b.
      Travel not checked, with no coordinates: line 4.
      Travel not fully checked, with no speed for the date: d.

      """,
  }
}

test "a collector's only dated record is named as not checked" with scenarios {
  typed = """
    {headings}
    L1,Marlow,1893-05-01,-3,-60,
    L2,Marlowe,1893-05-02,-3,60,
    L3,Marlow,1893-05-03,,,
    L4,Hale,,,,
    L5,Hale,1901-06-01,,,
    """
  expect run(typed, from_1850_to_1929) == CommandResult {
    stdout: """
      5 records by 3 collectors: 0 probably wrong, 0 in doubt, 0 with unusable cells.
      Not checked, with no date: L4.
      Not checked, with no other dated record by the collector: L2 and L5.
      Travel not checked, with no coordinates: L3.

      """,
  }
}

test "a record that swallowed the next row by a ditto mark is named" with scenarios {
  typed = """
    {headings},remarks
    Q1,Marlow,1893-05-01,-3,-60,,at light
    Q2,Marlow,1893-05-02,,,,"
    Q3,Marlow,1893-05-02,-3,60,,"
    Q4,Marlow,1893-05-03,-3,-60,,"under bark, wet"

    """
  expect run(typed, from_1850_to_1929) == CommandResult {
    stdout: """
      3 records by 1 collector: 0 probably wrong, 0 in doubt, 0 with unusable cells.
      Travel not checked, with no coordinates: Q2.
      Read from several lines, so look for a stray quote mark: Q2.

      """,
  }
}

test "the notes come in their order, and none changes the exit code" with scenarios {
  typed = """
    id,collector,date,latitude,longitude,field_number,recordNumber,label_checked,remarks
    N1,Marlow,1893-05-01,-3,-60,1,1,,
    N2,Marlow,1893-05-02,,,2,2,,
    N3,Marlow,1893-05-03,-3,-60,3,X-3,,"under
    bark"
    N4,Marlow,1901-05-03,51.5,-0.1,,,,
    N5,Marlow,1901-05-03,-34,151,,,,
    N6,Marlow,1993-05-04,-3,-60,,,yes,
    N7,Marlow,,-3,-60,,,,
    N8,Hale,1893-05-01,,,,,,
    N9,anon,1893-05-01,-3,-60,,,,

    """
  periods = "collector,from,to\nMarlow,1880,1931\nHail,1880,1931\n"
  expect run(typed, "from,to,km_per_day\n,1899,600\n", periods: periods) == CommandResult {
    stdout: """
      9 records by 2 collectors: 0 probably wrong, 0 in doubt, 0 with unusable cells.
      Checked against the label, so left out: N6.
      Not checked, with no collector: N9.
      Not checked, with no date: N7.
      Not checked, with no other dated record by the collector: N8.
      Travel not checked, with no coordinates: N2.
      Travel not fully checked, with no speed for the date: N4, N5 and N6.
      No periods for the collector: N8.
      Periods for nobody in the catalog: line 3.
      Field number only compared with those that have its prefix: N3.
      Read from several lines, so look for a stray quote mark: N3.
      Column not read: field_number, since recordNumber was read in its place.

      """,
  }
}
