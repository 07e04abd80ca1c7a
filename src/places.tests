fn at(latitude: Str, longitude: Str) -> Place {
  parse(latitude, longitude)?.place() else panic("not a place")
}

test "known distances" {
  expect distance(at("51.5074", "-0.1278"), at("48.8566", "2.3522")) == 343  // London to Paris
  expect distance(at("0", "179.5"), at("0", "-179.5")) == 111                // Across the date line
  expect distance(at("90", "0"), at("90", "120")) == 0
  expect distance(at("90", "0"), at("0", "33")) == 10_007
  expect distance(at("-3.1", "-60"), at("3.1", "120")) == farthest_km
}

test "a distance is the same in both directions" (a: Place, b: Place) {
  expect distance(a, b) == distance(b, a)
}

test "coordinates as spreadsheets write them" {
  expect at("−3,1", "+60.0200000001") == at("-3.1", "60.02")
  expect parse("-3.10", "60")?.text() == "-3.1, 60"
  expect parse(each("", "3°S", "nan", "1e300"), "60") is none
}

test "coordinates off the globe are read, but aren't a place" {
  expect (parse("90.1", "0") else panic("unread")).place() is none
  expect (parse("0", "-180.1") else panic("unread")).place() is none
}
