fn read_rows(rows: [Str]) -> Catalog {
  known = aliases.read("alias,collector\nHWB,H. W. Bates\n")
  read("id,collector,date,latitude,longitude,field_number,series\n{rows.join("\n")}", known)
}

test "records are grouped by collector, under any alias" {
  found =
    read_rows(["a,HWB,,,,,", "b,Spruce,,,,,", "c,h.w. bates,,,,,", "d,anon,,,,,", "e,SPRUCE,,,,,"])
  expect found.records.size == 5
  expect found.collectors == [
    Collector { name: "H. W. Bates", records: [0, 2] },
    Collector { name: "Spruce", records: [1, 4] },
  ]
}

test "a prefix or the series column starts a separate sequence of numbers" {
  found = read_rows(["a,X,,,,7,", "b,X,,,,No. 8,", "c,X,,,,B9,", "d,X,,,,1,Peru", "e,X,,,,2,peru"])
  expect found.records.map(record => record.sequence) == [0, 0, 2, 3, 3]
}

test "Darwin Core's headings are understood" {
  header = "id,catalogNumber,recordedBy,eventDate,decimalLatitude,decimalLongitude,recordNumber"
  record = read("{header}\n9,B1,X,1970-01,-3.1,-60,7\n", Aliases.empty()).records[0]
  expect record.id == "B1"
  expect record.entry() == Entry {
    record: 0,
    days: dates.Span { first: 0, last: 30 },
    place: places.Place { latitude: -3.1, longitude: -60 },
    number: Number { sequence: 0, value: 7 },
  }
}

test "a cell that can't be used is a flaw, unless it's blank" {
  found = read_rows(["a,X,,,,s.n.,", "b,X,spring,3,,lost,", "c,X,1923-25-03,91,0,7,"])
  flaws = found.records.map(record => Field.all.filter_map(field => record.flaw(field)).join(" "))
  expect flaws[0] == ""
  expect flaws[1]
    == "The date can't be read. The coordinates can't be read. The field number can't be read."
  expect flaws[2] == "The date isn't on the calendar. The coordinates aren't on the globe."
}

fn read_place(latitude: Str, longitude: Str) -> Record {
  read_rows(["a,X,1893,\"{latitude}\",\"{longitude}\",,"]).records[0]
}

test "two zeros are no place and no flaw, however they're written, and one is a coordinate" {
  zeros: List<Str> = ["0", "00", "0.000", "0,0", "-0", "+0", "−0.0", "0e0"]
  (one, other) = (each(zeros), each(zeros))
  expect read_place(one, other).entry() == read_place("", "").entry()
  expect not read_place(one, other).is_flawed()
  expect read_place(one, "0.000001").entry()?.place is not none
  expect read_place("-0.000001", other).entry()?.place is not none
  expect read_place(one, "").is_flawed()
}

fn read_ticks(cells: [Str]) -> List<Size> {
  rows = cells.map(cell => "a,X,,,,,{cell}\n").join("")
  header = "id,collector,date,latitude,longitude,field_number,Label checked"
  read("{header}\n{rows}", Aliases.empty()).ticked.keys()
}

test "yes ticks a record, and no or a blank doesn't, whatever their case" {
  expect read_ticks(["yes", "no", "", "YES", "No", " ", " Yes "]) == [0, 3, 6]
  expect read_rows(["a,X,,,,,"]).ticked.is_empty()
}

test "anything else there is refused" {
  cell = each("y", "true", "1", "yes?", "yes no", "-")
  expect read_ticks(["yes", cell, "no"]) fails Mistake { line: 3, .. }
}

// A name is one of three words, whole or cut in two, and typed in one of three styles.
data Spelling { letters: Choice, cut: Choice, style: Choice }
type Choice = Int where 0 <= it <= 2
type AliasRows = List<(Spelling, Spelling)> where it.size <= 4

fn Spelling.typed(self) -> Text {
  letters = ["Oberg", "Leconte", "Dahl"][@letters]
  parts: List<Str> = if @cut == 0 { [letters] } else { [letters[..@cut], letters[@cut..]] }
  match @style {
    0 => parts.join(" ")
    1 => "{parts.join(".").lower_ascii()}."
    else => parts.join(" .\u{a0}").upper_ascii()
  }
}

// The letters of the collector whom a name stands for, given what each name in the file does.
fn model_owner(meanings: [(Spelling, Choice)], name: Spelling) -> Choice? {
  alike = meanings.filter(((other, _)) => other.letters == name.letters)
  match Set.of(alike.map(((_, owner)) => owner)).keys() {
    [] => name.letters
    [owner] => owner
    else => alike.first_where(((other, _)) => other.cut == name.cut).map(((_, owner)) => owner)
  }
}

test "two names share their records just if the aliases leave them one person" (rows: AliasRows) {
  var file = "alias,collector\n", meanings = List<(Spelling, Choice)>()
  for (alias, collector) in rows {
    file.add("{alias.typed()},{collector.typed()}\n")
    meanings.append([(alias, collector.letters), (collector, collector.letters)])
  }

  is_unclear = meanings.any(((a, one)) => {
    meanings.any(((b, other)) => (a.letters, a.cut) == (b.letters, b.cut) and one != other)
  })

  if is_unclear {
    expect aliases.read(file) fails sheet.Mistake { .. }
    return
  }

  names = List.filled_by(27, at => Spelling { letters: at / 9, cut: at / 3 % 3, style: at % 3 })
  typed = names.map(name => ",{name.typed()},,,,\n").join("")
  found = read("id,collector,date,latitude,longitude,field_number\n{typed}", aliases.read(file))
  expected = List
    .filled_by(names.size, at => Size(at))
    .filter(at => model_owner(meanings, names[at]) is not none)
    .group_by(at => model_owner(meanings, names[at]))
  expect found.collectors.map(collector => collector.records) == expected.values()
}
