const header = "collector,from,to,latitude,longitude,within_km\n"

fn named(name: Str) -> Collector { Collector { name, records: [] } }

fn read_one(cells: Str) -> Period {
  read("{header}X,{cells}\n", Aliases.empty()).of(named("X"))[0]
}

test "a period runs from the first day of one date to the last day of the other" {
  expect read_one("1970,1970,,,").days == Span { first: 0, last: 364 }
  expect read_one("1970-01-31,i.1970,,,").days == Span { first: 30, last: 30 }
  expect read_one("1970-02-00,1.ii.1970,,,").days == Span { first: 31, last: 31 }
}

test "the cells are kept as they were typed" {
  expect read_one("3.i.1970, 1970-1 ,−3.10,-60.0,099999") == Period {
    days: Span { first: 2, last: 30 },
    days_text: "3.i.1970 to 1970-1",
    area: Area {
      point: Place { latitude: -3.1, longitude: -60 },
      point_text: "−3.10, -60.0",
      within_km: farthest_km,
      within_text: "099999",
    },
  }
}

test "a wrong row is refused, with its line" {
  row = each(
    ",1880,1890,,,",
    "X,,1890,,,",
    "X,1880,,,,",
    "X,,,,,",
    ",,,,,5",
    "X,spring,1890,,,",
    "X,1880,3.5.1890,,,",
    "X,1880-02-30,1890,,,",
    "X,0000,1890,,,",
    "X,1880/1881,1890,,,",
    "X,1880,1890/1890,,,",
    "X,1890-01-02,1890-01-01,,,",
    "X,1880,1890,1,,",
    "X,1880,1890,,2,",
    "X,1880,1890,,,3",
    "X,1880,1890,1,2,",
    "X,1880,1890,1,,3",
    "X,1880,1890,,2,3",
    "X,1880,1890,91,2,3",
    "X,1880,1890,1,2E,3",
    "X,1880,1890,1,2,0",
    "X,1880,1890,1,2,-3",
    "X,1880,1890,1,2,3.5",
    "X,1880,1890,1,2,far",
    "unknown,1890,1880,,,",
  )
  expect read("{header}X,1880,1890,1,2,3\n{row}\n", Aliases.empty()) fails Mistake { line: 3, .. }
}

test "only the columns of the area may be missing" {
  expect read("collector,from\n", Aliases.empty()) fails Mistake { line: 1, .. }
  expect read(
    "collector,from,to,latitude,longitude\nX,1880,1890,1,2\n",
    Aliases.empty(),
  ) fails Mistake { line: 2, .. }
  expect read("To,From,Collector,source\n,,,a remark\n", Aliases.empty()).stray_lines([]) == []
}

test "names are matched as in the catalog" {
  known = aliases.read("alias,collector\nO. Berg,Otto Berg\nOberg,Nils Oberg\n")
  names = ["o.berg", "Oberg", "OTTO  BERG", "Ob Erg", "[unknown]", "Hale"]
  rows = List.filled_by(names.size, at => "{names[at]},190{at},1910\n").join("")
  found = read("collector,from,to\n{rows}", known)
  (otto, nils) = (named("Otto Berg"), named("Nils Oberg"))
  expect found.of(otto).map(period => period.days_text) == ["1900 to 1910", "1902 to 1910"]
  expect found.of(nils).map(period => period.days_text) == ["1901 to 1910"]
  expect found.stray_lines([otto, nils]) == [5, 6, 7]
}
