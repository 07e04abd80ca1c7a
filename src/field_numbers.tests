fn series_and_value(text: Str) -> (Text, Int)? {
  typed = try parse(text)
  (typed.series(), try typed.value())
}

test "the last digits are the running number, and what's before them is the series" {
  expect series_and_value(each("105", "0105", "105a", "No. 105", "#105")) == ("", 105)
  expect series_and_value(each("HB105", "hb-105", "HB no. 105 bis")) == ("hb", 105)
  expect series_and_value("1923/105") == ("1923", 105)
  expect series_and_value("Ø105é") == ("ø", 105)
  expect series_and_value(each("", "lost", "99999999999999999999")) is none
}

test "a number prints as it was typed" (text: Text) {
  if parse(text) is some(typed) { expect typed.text() == text }
}
