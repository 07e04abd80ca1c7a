import ./samples { DateSketch }

fn tried(slip: Slip, date: Str = "", place: (Str, Str) = ("", ""), number: Str = "") -> Text {
  label = Label {
    date: dates.parse(date),
    place: places.parse(place.0, place.1),
    number: field_numbers.parse(number),
  }

  candidates(label)
    .filter(candidate => candidate.slip == slip and candidate.label.is_usable(candidate.field))
    .map(candidate => candidate.text())
    .join(" | ")
}

test "slips in a date" {
  expect tried(:day_and_month, "1923-05-03") == "1923-03-05"
  expect tried(:day_and_month, "1923-25-03") == "1923-03-25"
  expect tried(:day_and_month, each("1923-05-05", "1923-05-13", "1923-05", "1923")) == ""
  expect tried(:year_by_one, "1923-01") == "1922-01 | 1924-01"
  expect tried(:year_by_one, "1904-02-29") == ""
  expect tried(:century, "1923") == "1823 | 2023"
  expect tried(:roman_month, "3.vi.1923") == "1923-04-03 | 1923-05-03 | 1923-07-03"
  expect tried(:swapped_digits, "1923-05-12") == "9123-05-12 | 1293-05-12 | 1932-05-12 | 1923-05-21"
  expect tried(:misread_digit, "2020-03-07") == "2020-08-07 | 2020-03-01"
}

test "a range may have the same slip in both ends" {
  expect tried(:day_and_month, "1923-03-05/1923-04-05").contains("1923-05-03/1923-05-04")
  expect tried(:century, "1923/1924") == "1823/1924 | 1823/1824 | 1923/2024 | 2023/2024"
}

fn dates_tried(date: TypedDate) -> List<TypedDate> {
  candidates(Label { date, place: none, number: none })
    .filter_map(candidate => candidate.label.date)
}

// The ways in which one slip can explain a change in both ends of a range.
fn is_one_slip(was: (Parts, Parts), now: (Parts, Parts)) -> Bool {
  years = now.0.year - was.0.year
  ends = [(was.0, now.0), (was.1, now.1)]
  ends.all(((a, b)) => (b.year, b.month, b.day) == (a.year, a.day, a.month))
    or ends.all(((a, b)) => (b.year - years, b.month, b.day) == (a.year, a.month, a.day))
    or ends.all(((a, b)) => {
      a.month == was.0.month and (b.year, b.month, b.day) == (a.year, now.0.month, a.day)
    })
}

test "a range has a slip in one end, or one that explains both" (sketch: DateSketch) {
  TypedDate { start, end: some(end) } = sketch.typed() else return
  starts = dates_tried(TypedDate { start }).map(date => date.start)
  ends = dates_tried(TypedDate { start: end }).map(date => date.start)
  var expected = Set.of(starts.map(first => TypedDate { start: first, end }))
  for last in ends {
    expected.add(TypedDate { start, end: last })
    for first in starts.filter(first => is_one_slip((start, end), (first, last))) {
      expected.add(TypedDate { start: first, end: last })
    }
  }

  expect Set.of(dates_tried(TypedDate { start, end })) == expected
}

test "slips in coordinates" {
  expect tried(:lost_minus, place: ("3.1", "-60")) == "-3.1, -60"
  expect tried(:stray_minus, place: ("3.1", "-60")) == "3.1, 60"
  expect tried(:both_signs, place: ("3.1", "60")) == "-3.1, -60"
  expect tried(:axes, place: ("120", "-3.1")) == "-3.1, 120"
  expect tried(:decimal_point, place: ("31", "6")) == "3.1, 6 | 31, 0.6 | 31, 60"
}

test "the lowest coordinate that can be held has no opposite" {
  place = TypedPlace { latitude: Degrees.units(Int.min_value()), longitude: 0 }
  expect place_slips(place).all(((slip, _)) => slip != :both_signs and slip != :stray_minus)
}

test "slips in a field number" {
  expect tried(:swapped_digits, number: "B150a") == "B510a | B105a"
  expect tried(:misread_digit, number: "703") == "103 | 708"
  expect tried(:repeated_digit, number: "1005") == "105"
}

test "a candidate differs from the label in its own field alone" (label: Label) {
  for candidate in candidates(Label {
    ..label,
    number: field_numbers.parse(label.number?.text() else ""),
  }) {
    expect (candidate.label.date != label.date) == (candidate.field == :date)
    expect (candidate.label.place != label.place) == (candidate.field == :place)
  }
}
