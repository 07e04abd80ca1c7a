fn prefix_and_value(text: Str) -> (Text, Int)? {
  typed = try parse(text)
  (typed.prefix_key(), try typed.value())
}

test "the last digits are the running number, and what's before them is the prefix" {
  expect prefix_and_value(each("105", "0105", "105a", "No. 105", "#105")) == ("", 105)
  expect prefix_and_value(each("HB105", "hb-105", "HB no. 105 bis")) == ("hb", 105)
  expect prefix_and_value("1923/105") == ("1923", 105)
  expect prefix_and_value("Ø105é") == ("ø", 105)
  expect prefix_and_value(each("", "lost", "99999999999999999999")) is none
}

test "a .0 after a digit has no bearing, just like a letter" (prefix: Text, number: u32) {
  plain = "{prefix}{number}"
  if plain.ends_with(".0") { return }  // It has its ending already.
  expect prefix_and_value("{plain}{each(".0", "a")}") == prefix_and_value(plain)
}

test "no other digits are an ending" {
  expect prefix_and_value(each("105.00", "105.0a", "105-0", "105. 0")) == ("105", 0)
  expect prefix_and_value(each("105-2", "105.2", "105.2.0")) == ("105", 2)
  expect prefix_and_value("1,205") == ("1,", 205)
  expect prefix_and_value(each(".0", "No.0")) == ("", 0)
}

test "a number prints as it was typed" (text: Text) {
  if parse(text) is some(typed) { expect typed.text() == text }
}

test "a prefix is the same wherever its letters are punctuated" (gaps: [u8; 3]) {
  marks = ["", ".", " ", ". ", "-", "_", "/", ":", "#", "\u{a0}"]
  [a, b, c] = gaps.map(gap => marks[Int(gap) % marks.size]) else panic("there are three")
  expect prefix_and_value("H{a}W{b}B{c}105") == prefix_and_value("HWB105")
}

test "the numbers in a prefix aren't run together" {
  expect prefix_and_value("1893.1.12.5") != prefix_and_value("1893.11.2.5")
}
