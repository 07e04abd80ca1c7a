// What the command says under the summary, of the records that it couldn't check.
import server/scenarios { CommandResult }
import ./runner { at_100_km, catalog_with, from_1850_to_1929, headings, run }

test "what couldn't be checked is said" with scenarios {
  typed = catalog_with(["a,anon,1923,1,0,", "\u{1b}b,X,spring,1,0,", ",X,1923,,,", "d,X,1293,1,0,"])
  result = run(typed, at_100_km)
  expect result == CommandResult {
    exit_code: 1,
    stdout: """
      == Cells that couldn't be used ==

      Needs a look: \u{fffd}b
        | \u{fffd}b  line 3  spring  1, 0
        The date can't be read.

      4 records by 1 collector: 0 probably wrong, 0 in doubt, 1 with unusable cells.
      Not checked, with no collector: a.
      Not checked, with no date: \u{fffd}b.
      Travel not checked, with no coordinates: line 4.
      Travel not fully checked, with no speed for the date: d.

      """,
  }
}

test "a collector's only dated record is named as not checked" with scenarios {
  typed = """
    {headings}
    L1,Marlow,1893-05-01,-3,-60,
    L2,Marlowe,1893-05-02,-3,60,
    L3,Marlow,1893-05-03,,,
    L4,Hale,,,,
    L5,Hale,1901-06-01,,,
    """
  expect run(typed, from_1850_to_1929) == CommandResult {
    stdout: """
      5 records by 3 collectors: 0 probably wrong, 0 in doubt, 0 with unusable cells.
      Not checked, with no date: L4.
      Not checked, with no other dated record by the collector: L2 and L5.
      Travel not checked, with no coordinates: L3.

      """,
  }
}

test "a record that swallowed the next row by a ditto mark is named" with scenarios {
  typed = """
    {headings},remarks
    Q1,Marlow,1893-05-01,-3,-60,,at light
    Q2,Marlow,1893-05-02,,,,"
    Q3,Marlow,1893-05-02,-3,60,,"
    Q4,Marlow,1893-05-03,-3,-60,,"under bark, wet"

    """
  expect run(typed, from_1850_to_1929) == CommandResult {
    stdout: """
      3 records by 1 collector: 0 probably wrong, 0 in doubt, 0 with unusable cells.
      Travel not checked, with no coordinates: Q2.
      Read from several lines, so look for a stray quote mark: Q2.

      """,
  }
}
