// Reads a printed report back, so that tests judge what a person would see.
import ./journeys { collector_named }

// One "would fit" or "Nothing rules out" line, for one of the records that it names.
pub data Advice { id: Text, field: Text, value: Text }

pub type Kind = blame | doubt | flaw

// A heading, the ids in the table under it, and the lines below the table.
pub data Block { kind: Kind, heading: Text, ids: List<Text>, below: List<Text> }

// The records that the heading names. It stops at five.
pub fn Block.named(self) -> List<Text> { ids_in(names_in(@heading)) }

// Each reason, as the record that it's about and any that's cited against it.
pub fn Block.reasons(self) -> List<List<Text>> {
  marks = [" field number than ", " km from ", " is outside "]
  @below.filter(line => marks.any(words => line.contains(words))).map(line => {
    line.replace(",", "").words().map(word => Text(word)).filter(word => @ids.has(word))
  })
}

pub data Printed {
  blocks: List<Block> = [],
  ending: List<Text> = [],  // The summary line and the notes
  blamed: Set<Text> = Set(),
  doubted: Set<Text> = Set(),
  flawed: Set<Text> = Set(),
  advice: List<Advice> = [],
  restarted: List<Text> = [],  // The collectors whose field numbers weren't checked
  unchecked: Int = 0,          // How many records the notes count as not checked at all
}

pub fn Printed.restarters(self) -> Set<Int> {
  Set.of(@restarted.map(name => collector_named(name)))
}

// The blocks that blame records or put them in doubt.
pub fn Printed.findings(self) -> List<Block> { @blocks.filter(block => block.kind != :flaw) }

pub fn read(report: Str) -> Printed {
  var printed = Printed {}
  for paragraph in report.split_text("\n\n") {
    lines = paragraph.lines().map(line => Text(line))
    printed.ending = lines
    if block_in(lines) is some(block) {
      match block.kind {
        :blame => printed.blamed.extend(block.ids[..count_in(names_in(block.heading))])
        :doubt => printed.doubted.extend(block.ids)
        :flaw => printed.flawed.extend(block.ids)
      }

      printed.blocks.push(block)
    }

    for line in lines {
      printed.advice.append(advice_in(line.trim()))
      if line.starts_with("Not checked, ") {
        printed.unchecked += count_in(between(line, ": ", "."))
      }
    }
  }

  if report.cut_text("\nField numbers not checked: ").1 is some(list) {
    printed.restarted = list.trim_suffix(".\n").split_text("; ").map(name => Text(name))
  }

  printed
}

// Each collector who has a heading, and all that's under it.
pub fn sections(report: Str) -> List<(Text, Text)> {
  var found = List<(Text, Text)>()
  for part in "\n{report}".split_text("\n== ").list()[1..] {
    (name, some(body)) = part.cut_text(" ==\n\n") else panic("a heading is closed")
    if not name.starts_with("Cells") { found.push((name, body)) }
  }

  found
}

const row_mark = "  | "

pub fn is_table_row(line: Str) -> Bool { line.starts_with(row_mark) }

fn block_in(lines: [Text]) -> Block? {
  heading = try lines.first()
  kind: Kind = if heading.starts_with("Probably wrong: ") {
    :blame
  } else if heading.contains(" could be wrong: ") {
    :doubt
  } else if heading.starts_with("Needs a look: ") {
    :flaw
  } else {
    return none
  }

  ids = lines.filter_map(line => line.strip_prefix(row_mark).map(row => Text(row.cut(' ').0)))
  Block { kind, heading, ids, below: copy lines[1 + ids.size..] }
}

fn names_in(heading: Str) -> Str { heading.cut_text(": ").1 else panic("a heading has names") }

fn advice_in(line: Str) -> List<Advice> {
  (list, change) = if line.strip_prefix("Nothing rules out ") is some(rest) {
    (between(rest, ") for ", ", but no record"), rest)
  } else {
    (who, some(rest)) = line.cut_text(" would fit with ") else return []
    (who, rest)
  }

  field = ["date", "coordinates", "field number"].first_where(title => change.starts_with(title))
    else panic("advice is about a field")
  value = between(change, "{field} ", " (")
  ids_in(list).map(id => Advice { id, field, value })
}

fn between(text: Str, opening: Str, closing: Str) -> Text {
  rest = text.cut_text(opening).1 else panic("the line has its usual words")
  rest.cut_text(closing).0
}

// A list is such as "a or b", "a, b and c", or "a, b, c, d, e and 2 more".
fn parts_of(list: Str) -> List<Text> {
  list.replace(" and ", ", ").replace(" or ", ", ").split_text(", ").map(id => Text(id))
}

fn ids_in(list: Str) -> List<Text> { parts_of(list).filter(part => not part.ends_with(" more")) }

fn count_in(list: Str) -> Int {
  parts_of(list).sum(part => part.strip_suffix(" more")?.to_int() else 1)
}
