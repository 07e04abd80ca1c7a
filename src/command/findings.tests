// Who the command blames or puts in doubt, and the reasons that it gives.
import server/scenarios { CommandResult }
import ./runner { at_100_km, catalog_with, run }

test "a plausible catalog passes, whatever other collectors were doing" with scenarios {
  typed = catalog_with([
    "a,Ada Orr,1923-05-03,1,0,2",
    "b,Bo Li,1923-05-03,0,90,1",
    "c,Ada Orr,1923-05,0,9,3",
  ])
  expect run(typed, at_100_km) == CommandResult {
    stdout: """
      3 records by 2 collectors: 0 probably wrong, 0 in doubt, 0 with unusable cells.
      Not checked, with no other dated record by the collector: b.

      """,
  }
}

test "a partial date that's squeezed out is shown with the records that squeeze it" with scenarios {
  typed = catalog_with(["a,X,1923-05-03,0,1,1", "b,X,1923-05,0,11,2", "c,X,1923-05-20,0,1,3"])
  result = run(typed, at_100_km)
  expect result.stdout.contains("""
    Any of these could be wrong: b, a or c
      | b  line 3  1923-05     0, 11  2
      | a  line 2  1923-05-03  0, 1   1
      | c  line 4  1923-05-20  0, 1   3
      If it's from 1923-05-01 to 1923-05-13, b is 1,111 km from a, but their dates allow only 1,100 km.
      If it's from 1923-05-10 to 1923-05-31, b is 1,111 km from c, but their dates and field numbers allow only 1,100 km.
    """)
}

test "specimens with the same trouble are blamed together" with scenarios {
  typed = catalog_with([
    "a,X,1923-05-03,,,10", "b,X,1923-05-04,,,20", "c,X,1923-05-04,,,20", "d,X,1923-05-05,,,12",
    "e,X,1923-05-06,,,13",
  ])
  result = run(typed, at_100_km)
  expect result.stdout.contains("""
    Probably wrong: b and c
      | b  line 3  1923-05-04    20
      | c  line 4  1923-05-04    20
      | d  line 5  1923-05-05    12
      | e  line 6  1923-05-06    13
      b has a higher field number than d, but an earlier date.
      b has a higher field number than e, but an earlier date.
    """)
}
