// A collector's running numbers, such as 105, No. 105a or HB-0105.
import unicode

// The last run of digits is the running number. What comes before it is the prefix, and what
// follows it, such as the letter for one specimen of a lot, has no bearing on the order.
pub data TypedNumber { prefix: Text, digits: Text, suffix: Text }

pub fn parse(text: Str) -> TypedNumber? {
  end = (try without_point_zero(text).bytes.find_last_where(byte => byte.is_digit())) + 1
  before = text.bytes[..end].find_last_where(byte => not byte.is_digit())
  start = if before is some(at) { at + 1 } else { 0 }
  TypedNumber { prefix: text[..start], digits: text[start..end], suffix: text[end..] }
}

// A spreadsheet may export 105 as 105.0, and that 0 isn't the running number.
fn without_point_zero(text: Str) -> Str {
  whole = text.trim_suffix(".0")
  if whole.bytes.last() is some('0'..='9') { whole } else { text }
}

// Returns none if there are too many digits for a number.
pub fn TypedNumber.value(self) -> Int? { @digits.parse_digits(10) }

// The same for all ways to write one prefix. It ignores case, spaces, six marks and a final "No.".
pub fn TypedNumber.prefix_key(self) -> Text {
  var words = unicode
    .split_where(
      unicode.name_key(@prefix),
      c => c.is_space() or c is '.' | '-' | '_' | '/' | ':' | '#',
    )
    .filter(word => not word.is_empty())
  if words.last() is some("no" | "nr") { _ = words.pop() }

  // Only numbers are kept apart, since 1.12 isn't 11.2.
  var key = ""
  for word in words {
    if key.bytes.last() is some('0'..='9') and word[0].is_digit() { key.add(" ") }
    key.add(word)
  }

  key
}

pub fn TypedNumber.text(self) -> Text { "{@prefix}{@digits}{@suffix}" }
