// Reads a printed report back, so that tests judge what a person would see.
import ./journeys { collector_named }

// One "would fit" or "Nothing rules out" line, for one of the records that it names.
pub data Advice { id: Text, field: Text, value: Text }

pub data Printed {
  blamed: Set<Text> = Set(),
  doubted: Set<Text> = Set(),
  flawed: Set<Text> = Set(),
  advice: List<Advice> = [],
  restarted: List<Text> = [],  // The collectors whose field numbers weren't checked
  unchecked: Int = 0,          // How many records the notes count as not checked at all
}

pub fn Printed.restarters(self) -> Set<Int> {
  Set.of(@restarted.map(name => collector_named(name)))
}

pub fn read(report: Str) -> Printed {
  var printed = Printed {}
  for paragraph in report.split_text("\n\n") {
    lines = paragraph.lines()
    heading = lines.first() else continue
    shown = lines.filter_map(line => line.strip_prefix("  | ").map(row => Text(row.cut(' ').0)))
    if heading.strip_prefix("Probably wrong: ") is some(list) {
      printed.blamed.extend(shown[..count_in(list)])
    } else if heading.contains(" could be wrong: ") {
      printed.doubted.extend(shown)
    } else if heading.starts_with("Needs a look: ") {
      printed.flawed.extend(shown)
    }

    for line in lines {
      printed.advice.append(advice_in(line.trim()))
      if line.starts_with("Not checked, ") {
        printed.unchecked += count_in(between(line, ": ", "."))
      }
    }
  }

  if report.cut_text("\nField numbers not checked: ").1 is some(list) {
    printed.restarted = list.trim_suffix(".\n").split_text("; ").map(name => Text(name))
  }

  printed
}

fn advice_in(line: Str) -> List<Advice> {
  (list, change) = if line.strip_prefix("Nothing rules out ") is some(rest) {
    (between(rest, ") for ", ", but no record"), rest)
  } else {
    (who, some(rest)) = line.cut_text(" would fit with ") else return []
    (who, rest)
  }

  field = ["date", "coordinates", "field number"].first_where(title => change.starts_with(title))
    else panic("advice is about a field")
  value = between(change, "{field} ", " (")
  ids_in(list).map(id => Advice { id, field, value })
}

fn between(text: Str, opening: Str, closing: Str) -> Text {
  rest = text.cut_text(opening).1 else panic("the line has its usual words")
  rest.cut_text(closing).0
}

// A list is such as "a, b and c", or "a, b, c, d, e and 2 more".
fn parts_of(list: Str) -> List<Text> {
  list.replace(" and ", ", ").split_text(", ").map(id => Text(id))
}

fn ids_in(list: Str) -> List<Text> { parts_of(list).filter(part => not part.ends_with(" more")) }

fn count_in(list: Str) -> Int {
  parts_of(list).sum(part => part.strip_suffix(" more")?.to_int() else 1)
}
