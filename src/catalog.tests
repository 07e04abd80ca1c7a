fn read_rows(rows: [Str]) -> Catalog {
  known = aliases.read("alias,collector\nHWB,H. W. Bates\n")
  read("id,collector,date,latitude,longitude,field_number,series\n{rows.join("\n")}", known)
}

test "records are grouped by collector, under any alias" {
  found =
    read_rows(["a,HWB,,,,,", "b,Spruce,,,,,", "c,h.w. bates,,,,,", "d,anon,,,,,", "e,SPRUCE,,,,,"])
  expect found.records.size == 5
  expect found.collectors == [
    Collector { name: "H. W. Bates", records: [0, 2] },
    Collector { name: "Spruce", records: [1, 4] },
  ]
}

test "a prefix or the series column starts a separate run of numbers" {
  found = read_rows(["a,X,,,,7,", "b,X,,,,No. 8,", "c,X,,,,B9,", "d,X,,,,1,Peru", "e,X,,,,2,peru"])
  expect found.records.map(record => record.series) == [0, 0, 2, 3, 3]
}

test "Darwin Core's headings are understood" {
  header = "id,catalogNumber,recordedBy,eventDate,decimalLatitude,decimalLongitude,recordNumber"
  record = read("{header}\n9,B1,X,1970-01,-3.1,-60,7\n", Aliases.empty()).records[0]
  expect record.id == "B1"
  expect record.entry() == Entry {
    record: 0,
    days: dates.Span { first: 0, last: 30 },
    place: places.Place { latitude: -3.1, longitude: -60 },
    number: Number { series: 0, value: 7 },
  }
}

test "a cell that can't be used is a flaw, unless it's blank" {
  found = read_rows(["a,X,,,,s.n.,", "b,X,spring,3,,lost,", "c,X,1923-25-03,91,0,7,"])
  flaws = found.records.map(record => Field.all.filter_map(field => record.flaw(field)).join(" "))
  expect flaws[0] == ""
  expect flaws[1]
    == "The date can't be read. The coordinates can't be read. The field number can't be read."
  expect flaws[2] == "The date isn't on the calendar. The coordinates aren't on the globe."
}
