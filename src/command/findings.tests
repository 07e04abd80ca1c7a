// Who the command blames or puts in doubt, and the reasons that it gives.
import server/scenarios { CommandResult }
import ./runner { at_100_km, at_600_then_900_km, catalog_with, run }

test "a plausible catalog passes, whatever other collectors were doing" with scenarios {
  typed = catalog_with([
    "a,Ada Orr,1923-05-03,1,0,2",
    "b,Bo Li,1923-05-03,0,90,1",
    "c,Ada Orr,1923-05,0,9,3",
  ])
  expect run(typed, at_100_km) == CommandResult {
    stdout: """
      3 records by 2 collectors: 0 probably wrong, 0 in doubt, 0 with unusable cells.
      Not checked, with no other dated record by the collector: b.

      """,
  }
}

test "a partial date that's squeezed out is shown with the records that squeeze it" with scenarios {
  typed = catalog_with(["a,X,1923-05-03,0,1,1", "b,X,1923-05,0,11,2", "c,X,1923-05-20,0,1,3"])
  result = run(typed, at_100_km)
  expect result.stdout.contains("""
    Any of these could be wrong: b, a or c
      | b  line 3  1923-05     0, 11  2
      | a  line 2  1923-05-03  0, 1   1
      | c  line 4  1923-05-20  0, 1   3
      If it's from 1923-05-01 to 1923-05-13, b is 1,111 km from a, but their dates allow only 1,100 km.
      If it's from 1923-05-10 to 1923-05-31, b is 1,111 km from c, but their dates and field numbers allow only 1,100 km.
    """)
}

test "specimens with the same trouble are blamed together" with scenarios {
  typed = catalog_with([
    "a,X,1923-05-03,,,10", "b,X,1923-05-04,,,20", "c,X,1923-05-04,,,20", "d,X,1923-05-05,,,12",
    "e,X,1923-05-06,,,13",
  ])
  result = run(typed, at_100_km)
  expect result.stdout.contains("""
    Probably wrong: b and c
      | b  line 3  1923-05-04    20
      | c  line 4  1923-05-04    20
      | d  line 5  1923-05-05    12
      | e  line 6  1923-05-06    13
      b has a higher field number than d, but an earlier date.
      b has a higher field number than e, but an earlier date.
    """)
}

test "when a partial date is squeezed out, slips are tried on it alone" with scenarios {
  typed = """
    id,collector,date,latitude,longitude,field_number
    Q1,Marlow,1893-05-03,1,0,1
    Q2,Marlow,1893-05,0,60,2
    Q3,Marlow,1893-05-20,1,0,3

    """
  expect run(typed, at_600_then_900_km) == CommandResult {
    exit_code: 1,
    stdout: """
      == Marlow ==

      Any of these could be wrong: Q2, Q1 or Q3
        | Q2  line 3  1893-05     0, 60  2
        | Q1  line 2  1893-05-03  1, 0   1
        | Q3  line 4  1893-05-20  1, 0   3
        If it's from 1893-05-01 to 1893-05-13, Q2 is 6,672 km from Q1, but their dates allow only 6,600 km.
        If it's from 1893-05-10 to 1893-05-31, Q2 is 6,672 km from Q3, but their dates and field numbers allow only 6,600 km.
        Q2 would fit with coordinates 0, 6 (decimal point misplaced).
            before: Q1, 1893-05-03, field number 1, 676 km away
            after:  Q3, 1893-05-20, field number 3, 676 km away

      3 records by 1 collector: 0 probably wrong, 3 in doubt, 0 with unusable cells.

      """,
  }
}
