// What the command prints once records are ticked off.
import server/scenarios { CommandResult }
import ./runner { at_100_km, at_600_then_900_km, catalog_with, run }

test "a label_checked cell that isn't yes, no or blank stops the check" with scenarios {
  rows = [
    "C102,Edith Marlow,1893-05-02,-3.12,-60.02,102,yes",
    "C103,Edith Marlow,1893-05-03,-3.28,-60.19,103,later",
  ]
  expect run(catalog_with(rows, "label_checked"), at_600_then_900_km) == CommandResult {
    exit_code: 2,
    stderr: "labelcheck: catalog: line 3: label_checked has to be yes, no or blank\n",
  }
}

test "a ticked record isn't blamed, and its finding and its collector's heading go" with scenarios {
  rows = [
    "C102,Edith Marlow,1893-05-02,-3.12,-60.02,102,",
    "C103,Edith Marlow,1893-05-03,-3.28,60.19,103,yes",
    "C104,Edith Marlow,1893-05-04,-3.3,-60.62,104,no",
  ]
  expect run(catalog_with(rows, "label_checked"), at_600_then_900_km) == CommandResult {
    stdout: """
      3 records by 1 collector: 0 probably wrong, 0 in doubt, 0 with unusable cells.
      Checked against the label, so left out: C103.

      """,
  }
}

test "a ticked record is still a witness and a neighbor" with scenarios {
  rows = [
    "C102,Edith Marlow,1893-05-02,-3.12,-60.02,102,YES",
    "C103,Edith Marlow,1893-05-03,-3.28,60.19,103,No",
    "C104,Edith Marlow,1893-05-04,-3.3,-60.62,104,Yes",
  ]
  expect run(catalog_with(rows, "Label checked"), at_600_then_900_km) == CommandResult {
    exit_code: 1,
    stdout: """
      == Edith Marlow ==

      Probably wrong: C103
        | C103  line 3  1893-05-03  -3.28, 60.19   103
        | C102  line 2  1893-05-02  -3.12, -60.02  102
        | C104  line 4  1893-05-04  -3.3, -60.62   104
        C103 is 13,332 km from C102, but their dates allow only 1,200 km.
        C103 is 13,396 km from C104, but their dates allow only 1,200 km.
        C103 would fit with coordinates -3.28, -60.19 (minus sign lost).
            before: C102, 1893-05-02, field number 102, 25 km away
            after:  C104, 1893-05-04, field number 104, 47 km away
        C103 would fit with coordinates 3.28, -60.19 (both signs wrong).
            before: C102, 1893-05-02, field number 102, 711 km away
            after:  C104, 1893-05-04, field number 104, 733 km away

      3 records by 1 collector: 1 probably wrong, 0 in doubt, 0 with unusable cells.

      """,
  }
}

test "a shared finding is written for the specimens that are left" with scenarios {
  rows = [
    "C102,Edith Marlow,1893-05-02,-3.12,-60.02,102,",
    "C103,Edith Marlow,1893-05-03,-3.28,60.19,103,yes",
    "C104,Edith Marlow,1893-05-03,-3.28,60.19,104,",
    "C105,Edith Marlow,1893-05-03,-3.28,60.19,105,",
    "C106,Edith Marlow,1893-05-04,-3.3,-60.62,106,",
  ]
  expect run(catalog_with(rows, "label_checked"), at_600_then_900_km) == CommandResult {
    exit_code: 1,
    stdout: """
      == Edith Marlow ==

      Probably wrong: C104 and C105
        | C104  line 4  1893-05-03  -3.28, 60.19   104
        | C105  line 5  1893-05-03  -3.28, 60.19   105
        | C102  line 2  1893-05-02  -3.12, -60.02  102
        | C106  line 6  1893-05-04  -3.3, -60.62   106
        C104 is 13,332 km from C102, but their dates allow only 1,200 km.
        C104 is 13,396 km from C106, but their dates allow only 1,200 km.
        C104 and C105 would fit with coordinates -3.28, -60.19 (minus sign lost).
            before: C102, 1893-05-02, field number 102, 25 km away
            after:  C106, 1893-05-04, field number 106, 47 km away
        C104 and C105 would fit with coordinates 3.28, -60.19 (both signs wrong).
            before: C102, 1893-05-02, field number 102, 711 km away
            after:  C106, 1893-05-04, field number 106, 733 km away

      5 records by 1 collector: 2 probably wrong, 0 in doubt, 0 with unusable cells.
      Checked against the label, so left out: C103.

      """,
  }
}

const lifetimes = "collector,from,to\nEdith Marlow,1880,1931\nOtto Berg,1905,1948\n"

test "a ticked record isn't blamed by the periods either" with scenarios {
  rows = [
    "B1,Otto Berg,1921-07-01,59.9,10.7,,",
    "B2,Otto Berg,1952-07-02,59.9,10.7,,yes",
    "C1,Edith Marlow,1893-05-02,-3.12,-60.02,,",
    "C2,Edith Marlow,1993-05-03,-3.28,-60.19,,",
    "C3,Edith Marlow,1893-05-04,-3.3,-60.62,,",
  ]
  expect run(catalog_with(rows, "label_checked"), at_600_then_900_km, periods: lifetimes)
    == CommandResult {
      exit_code: 1,
      stdout: """
        == Edith Marlow ==

        Probably wrong: C2
          | C2  line 5  1993-05-03  -3.28, -60.19
          C2 is outside its collector's periods. The nearest is 1880 to 1931.
          C2 would fit with date 1893-05-03 (wrong century).
              before: C1, 1893-05-02, 25 km away
              after:  C3, 1893-05-04, 47 km away

        5 records by 2 collectors: 1 probably wrong, 0 in doubt, 0 with unusable cells.
        Checked against the label, so left out: B2.

        """,
    }
}

test "a ticked record's unusable cell is reported and counted, but gets no repairs" with scenarios {
  rows = [
    "C1,Edith Marlow,1893-05-24,-3.12,-60.02,1,",
    "C2,Edith Marlow,1893-25-05,-3.28,-60.19,2,yes",
    "C3,Edith Marlow,1893-05-26,-3.3,-60.62,3,",
  ]
  expect run(catalog_with(rows, "label_checked"), at_600_then_900_km) == CommandResult {
    exit_code: 1,
    stdout: """
      == Cells that couldn't be used ==

      Needs a look: C2
        | C2  line 3  1893-25-05  -3.28, -60.19  2
        The date isn't on the calendar.

      3 records by 1 collector: 0 probably wrong, 0 in doubt, 1 with unusable cells.
      Not checked, with no date: C2.

      """,
  }
}

test "the note on ticks comes first, goes by the catalog's order and names five" with scenarios {
  rows = [
    "B1,Otto Berg,1952-07-09,59.9,10.7,,yes",
    "C1,Edith Marlow,1940-05-02,-3.12,-60.02,,yes",
    "B2,Otto Berg,1921-07-01,59.9,10.7,,yes",
    "B3,Otto Berg,1952-07-02,59.9,10.7,,yes",
    "B4,Otto Berg,1952-07-02,59.9,10.7,,yes",
    "C2,Edith Marlow,1935,-3.12,-60.02,,yes",
    "B5,Otto Berg,1952-07-03,59.9,10.7,,yes",
    "B6,Otto Berg,1901,59.9,10.7,,yes",
    "U1,,1910-06-01,48.2,16.4,,yes",
  ]
  expect run(catalog_with(rows, "label_checked"), at_600_then_900_km, periods: lifetimes)
    == CommandResult {
      stdout: """
        9 records by 2 collectors: 0 probably wrong, 0 in doubt, 0 with unusable cells.
        Checked against the label, so left out: B1, C1, B3, B4, C2 and 2 more.
        Not checked, with no collector: U1.

        """,
    }
}

test "when one of two in doubt is ticked, both are shown, and the other gets the advice"
    with scenarios {
  rows = [
    "a,X,1893-05-03,1,0,,yes",
    "b,X,1893-05-03,0,90,,",
  ]
  expect run(catalog_with(rows, "label_checked"), at_600_then_900_km) == CommandResult {
    exit_code: 1,
    stdout: """
      == X ==

      Either could be wrong: b or a
        | b  line 3  1893-05-03  0, 90
        | a  line 2  1893-05-03  1, 0
        b is 10,007 km from a, but their dates allow only 600 km.
        Nothing rules out date 1893-03-05 (day and month swapped) for b, but no record is near it.
        Nothing rules out date 1893-04-03 (Roman month misread) for b, but no record is near it.
        Nothing rules out date 1893-06-03 (Roman month misread) for b, but no record is near it.
        Nothing rules out date 1893-05-30 (two digits swapped) for b, but no record is near it.

      2 records by 1 collector: 0 probably wrong, 1 in doubt, 0 with unusable cells.
      Checked against the label, so left out: a.

      """,
  }
}

test "a ticked record gives no reason if the other's explains them both" with scenarios {
  rows = ["A,Otto Berg,1911-08-14,59.9,17.6,,yes", "B,Otto Berg,1911-08-14,-1.3,36.8,,"]
  expect run(catalog_with(rows, "label_checked"), at_600_then_900_km) == CommandResult {
    exit_code: 1,
    stdout: """
      == Otto Berg ==

      Either could be wrong: B or A
        | B  line 3  1911-08-14  -1.3, 36.8
        | A  line 2  1911-08-14  59.9, 17.6
        B is 7,006 km from A, but their dates allow only 900 km.
        Nothing rules out date 1911-07-14 (Roman month misread) for B, but no record is near it.
        Nothing rules out date 1911-03-14 (digit misread) for B, but no record is near it.

      2 records by 1 collector: 0 probably wrong, 1 in doubt, 0 with unusable cells.
      Checked against the label, so left out: A.

      """,
  }
}

test "when both are ticked, they're still shown, but not counted" with scenarios {
  rows = [
    "a,X,1893-05-03,1,0,,yes",
    "b,X,1893-05-03,0,90,,yes",
  ]
  expect run(catalog_with(rows, "label_checked"), at_600_then_900_km) == CommandResult {
    stdout: """
      == X ==

      Either could be wrong: a or b
        | a  line 2  1893-05-03  1, 0
        | b  line 3  1893-05-03  0, 90
        a is 10,007 km from b, but their dates allow only 600 km.

      2 records by 1 collector: 0 probably wrong, 0 in doubt, 0 with unusable cells.
      Checked against the label, so left out: a and b.

      """,
  }
}

test "two ticked records that clash get one reason, and no advice" with scenarios {
  rows = ["A,Otto Berg,1911-08-14,59.9,17.6,,yes", "B,Otto Berg,1911-08-14,-1.3,36.8,,yes"]
  expect run(catalog_with(rows, "label_checked"), at_600_then_900_km) == CommandResult {
    stdout: """
      == Otto Berg ==

      Either could be wrong: A or B
        | A  line 2  1911-08-14  59.9, 17.6
        | B  line 3  1911-08-14  -1.3, 36.8
        A is 7,006 km from B, but their dates allow only 900 km.

      2 records by 1 collector: 0 probably wrong, 0 in doubt, 0 with unusable cells.
      Checked against the label, so left out: A and B.

      """,
  }
}

test "a ticked record's reasons come last, and a lot shares them" with scenarios {
  rows = [
    "a1,X,1893-05-03,1,0,,yes",
    "a2,X,1893-05-03,1,0,,yes",
    "a3,X,1893-05-03,1,0,,yes",
    "b,X,1893-05-03,0,90,,",
  ]
  expect run(catalog_with(rows, "label_checked"), at_600_then_900_km) == CommandResult {
    exit_code: 1,
    stdout: """
      == X ==

      Any of these could be wrong: b, a1, a2 or a3
        | b   line 5  1893-05-03  0, 90
        | a1  line 2  1893-05-03  1, 0
        | a2  line 3  1893-05-03  1, 0
        | a3  line 4  1893-05-03  1, 0
        b is 10,007 km from a1, but their dates allow only 600 km.
        a2 is 10,007 km from b, but their dates allow only 600 km.
        Nothing rules out date 1893-03-05 (day and month swapped) for b, but no record is near it.
        Nothing rules out date 1893-04-03 (Roman month misread) for b, but no record is near it.
        Nothing rules out date 1893-06-03 (Roman month misread) for b, but no record is near it.
        Nothing rules out date 1893-05-30 (two digits swapped) for b, but no record is near it.

      4 records by 1 collector: 0 probably wrong, 1 in doubt, 0 with unusable cells.
      Checked against the label, so left out: a1, a2 and a3.

      """,
  }
}

test "a ticked specimen is named in a reason even if the rest of its lot is unticked"
    with scenarios {
  rows = ["a,X,1893-05-03,1,0,,", "b1,X,1893-05-03,0,90,,", "b2,X,1893-05-03,0,90,,yes"]
  expect run(catalog_with(rows, "label_checked"), at_100_km).stdout.contains("""
      | b2  line 4  1893-05-03  0, 90
      a is 10,007 km from b1, but their dates allow only 100 km.
      b2 is 10,007 km from a, but their dates allow only 100 km.
    """)
}

test "ticking a partial date doesn't clear the records that squeeze it out" with scenarios {
  rows = [
    "a,X,1893-05-03,1,0,1,yes",
    "b,X,1893-05,0,60,2,yes",
    "c,X,1893-05-20,1,0,3,",
  ]
  expect run(catalog_with(rows, "label_checked"), at_600_then_900_km) == CommandResult {
    exit_code: 1,
    stdout: """
      == X ==

      Any of these could be wrong: b, a or c
        | b  line 3  1893-05     0, 60  2
        | a  line 2  1893-05-03  1, 0   1
        | c  line 4  1893-05-20  1, 0   3
        If it's from 1893-05-01 to 1893-05-13, b is 6,672 km from a, but their dates allow only 6,600 km.
        If it's from 1893-05-10 to 1893-05-31, b is 6,672 km from c, but their dates and field numbers allow only 6,600 km.

      3 records by 1 collector: 0 probably wrong, 1 in doubt, 0 with unusable cells.
      Checked against the label, so left out: a and b.

      """,
  }
}

test "that finding goes when they're all ticked, since any two of them could be right"
    with scenarios {
  rows = [
    "a,X,1893-05-03,1,0,1,yes",
    "b,X,1893-05,0,60,2,yes",
    "c,X,1893-05-20,1,0,3,yes",
  ]
  expect run(catalog_with(rows, "label_checked"), at_600_then_900_km) == CommandResult {
    stdout: """
      3 records by 1 collector: 0 probably wrong, 0 in doubt, 0 with unusable cells.
      Checked against the label, so left out: a, b and c.

      """,
  }
}

test "specimens that are squeezed out together are written for those that are left" with scenarios {
  rows = [
    "a,X,1893-05-03,0.1,0,1,",
    "b1,X,1893-05,0,60,2,yes",
    "b2,X,1893-05,0,60,2,",
    "c,X,1893-05-20,0.1,0,3,",
  ]
  expect run(catalog_with(rows, "label_checked"), at_600_then_900_km) == CommandResult {
    exit_code: 1,
    stdout: """
      == X ==

      Any of these could be wrong: b2, a or c
        | b2  line 4  1893-05     0, 60   2
        | a   line 2  1893-05-03  0.1, 0  1
        | c   line 5  1893-05-20  0.1, 0  3
        If it's from 1893-05-01 to 1893-05-13, b2 is 6,671 km from a, but their dates allow only 6,600 km.
        If it's from 1893-05-10 to 1893-05-31, b2 is 6,671 km from c, but their dates and field numbers allow only 6,600 km.
        b2 would fit with coordinates 0, 6 (decimal point misplaced).
            before: a, 1893-05-03, field number 1, 667 km away
            after:  c, 1893-05-20, field number 3, 667 km away

      4 records by 1 collector: 0 probably wrong, 3 in doubt, 0 with unusable cells.
      Checked against the label, so left out: b1.

      """,
  }
}

test "a ticked range that puts others in doubt gives its reasons" with scenarios {
  rows = [
    "A,Marlow,1893-05-02,0,10,,",
    "B,Marlow,1893-05-09,0,10,,",
    "M,Marlow,1893-05-01/1893-05-10,0,40,,yes",
  ]
  expect run(catalog_with(rows, "label_checked"), at_600_then_900_km) == CommandResult {
    exit_code: 1,
    stdout: """
      == Marlow ==

      Any of these could be wrong: M, A or B
        | M  line 4  1893-05-01/1893-05-10  0, 40
        | A  line 2  1893-05-02             0, 10
        | B  line 3  1893-05-09             0, 10
        If it's from 1893-05-01 to 1893-05-06, M is 3,335 km from A, but their dates allow only 3,000 km.
        If it's from 1893-05-05 to 1893-05-10, M is 3,335 km from B, but their dates allow only 3,000 km.

      3 records by 1 collector: 0 probably wrong, 2 in doubt, 0 with unusable cells.
      Checked against the label, so left out: M.

      """,
  }
}
