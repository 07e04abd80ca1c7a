// Which records the command takes for one collector's, and what it calls a record.
import server/scenarios { CommandResult }
import ./runner { at_100_km, catalog_with, from_1850_to_1929, headings, run }

const ada_orr = "alias,collector\nA.O.,Ada Orr\n"

test "two continents in a day, under two names" with scenarios {
  typed =
    catalog_with(["a,Ada Orr,1923,1,0,", "b,A.O.,1923-05-03,1,0,", "c,Ada Orr,1923-05-03,0,90,"])
  result = run(typed, at_100_km, ada_orr)
  expect result.exit_code == 1
  expect result.stdout.starts_with("""
    == Ada Orr ==

    Either could be wrong: b or c
      | b  line 3  1923-05-03  1, 0
      | c  line 4  1923-05-03  0, 90
      b is 10,007 km from c, but their dates allow only 100 km.
    """)
  expect not run(typed, at_100_km).stdout.contains("Either")
  expect not run(typed, at_100_km, "alias,collector\n").stdout.contains("Either")
}

test "a name is one collector's, with or without its periods and spaces" with scenarios {
  (one, other) = each(("H.W. Bates", "HW Bates"), ("Le Conte", "LeConte"), ("Ada Orr", "AO"))
  typed = catalog_with(["a,{one},1923-05-03,1,0,", "b,{other},1923-05-03,0,90,"])
  expect run(typed, at_100_km, ada_orr).stdout.contains("Either could be wrong: a or b\n")
}

test "the aliases can part two names that differ only in their words" with scenarios {
  typed = """
    {headings}
    A1,O. Berg,1893-05-01,59,18,
    A2,o.berg,1893-05-02,59,17,
    A3,Otto Berg,1893-05-03,59,16,
    B1,Oberg,1893-05-02,-34,18,
    B2,OBERG,1893-05-03,-34,19,
    C1,Ob Erg,1893-05-02,10,-60,
    """
  aliases = "alias,collector\nO. Berg,Otto Berg\nOberg,Nils Oberg\n"
  expect run(typed, from_1850_to_1929, aliases) == CommandResult {
    stdout: """
      6 records by 2 collectors: 0 probably wrong, 0 in doubt, 0 with unusable cells.
      Not checked, with no collector: C1.

      """,
  }
}

test "\"NA\" and \"[unknown]\" are nobody, unless an alias says whose they are" with scenarios {
  typed = """
    {headings}
    N1,NA,1893-05-01,59,18,
    N2,NA,1893-05-01,-34,18,
    N3,[unknown],1893-05-01,59,18,
    N4,[Unknown],1893-05-01,-34,18,
    N5,(s. coll.),1893-05-01,59,18,
    N6,no data,1893-05-01,59,18,
    N7,NULL,1893-05-01,59,18,
    M1,Marlow,1893-05-01,-3,-60,
    M2,[illegible],1893-05-02,-3,-60,
    """
  aliases = "alias,collector\n[illegible],Marlow\n"
  expect run(typed, from_1850_to_1929, aliases) == CommandResult {
    stdout: """
      9 records by 1 collector: 0 probably wrong, 0 in doubt, 0 with unusable cells.
      Not checked, with no collector: N1, N2, N3, N4, N5 and 2 more.

      """,
  }
}

test "a record that shares its id is named with its line" with scenarios {
  typed = catalog_with([
    "D1,Marlow,1893-05-13,-3,-60,",
    "D2,Marlow,1893-05-14,-3,60,",
    "D2,Marlow,1893-05-15,-3,-60,",
    "D3,Marlow,1893-05-16,-3,-60,",
    "D3,,1893-05-16,-3,-60,",
  ])
  expect run(typed, from_1850_to_1929) == CommandResult {
    exit_code: 1,
    stdout: """
      == Marlow ==

      Probably wrong: D2 (line 3)
        | D2  line 3  1893-05-14  -3, 60
        | D1  line 2  1893-05-13  -3, -60
        | D2  line 4  1893-05-15  -3, -60
        D2 (line 3) is 13,313 km from D1, but their dates allow only 1,200 km.
        D2 (line 3) is 13,313 km from D2 (line 4), but their dates allow only 1,200 km.
        D2 (line 3) would fit with coordinates -3, -60 (minus sign lost).
            before: D1, 1893-05-13, 0 km away
            after:  D2 (line 4), 1893-05-15, 0 km away
        D2 (line 3) would fit with coordinates 3, -60 (both signs wrong).
            before: D1, 1893-05-13, 667 km away
            after:  D2 (line 4), 1893-05-15, 667 km away
        Nothing rules out date 1893-04-14 (Roman month misread) for D2 (line 3), but no record is near it.
        Nothing rules out date 1893-06-14 (Roman month misread) for D2 (line 3), but no record is near it.

      5 records by 1 collector: 1 probably wrong, 0 in doubt, 0 with unusable cells.
      Not checked, with no collector: D3 (line 6).

      """,
  }
}
