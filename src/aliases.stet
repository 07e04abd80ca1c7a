// The names that one collector goes by.
import unicode
import ./sheet { Column, Mistake }

// Maps the key of each name in the alias file to its collector.
pub type Aliases { collectors: Map<Text, Text> }

const columns: List<Column> = [Column { headings: ["alias"] }, Column { headings: ["collector"] }]

// Many people are behind each of these, so their records can't be held against each other.
const placeholders = ["", "?", "-", "unknown", "anon", "anonymous", "illegible", "n/a"]

pub fn Aliases.empty() -> Aliases { Aliases { collectors: Map() } }

pub fn read(text: Str) -> Aliases {
  var collectors = Map<Text, Text>()
  for row in sheet.read(text, columns) {
    [alias, collector] = row.cells else panic("there's a cell for each column")
    if alias.is_empty() or collector.is_empty() {
      fail Mistake { line: row.line, message: "a row needs both an alias and a collector" }
    }

    // A collector's own name stands for that collector, so it can't also be someone else's alias.
    for name in [collector, alias] {
      known = collectors.get_or_insert(key(name), collector)
      if key(known) != key(collector) {
        fail Mistake {
          line: row.line,
          message: "{name} would stand for both {known} and {collector}",
        }
      }
    }
  }

  Aliases { collectors }
}

// Returns the collector's usual name, or none if the name doesn't say who it was.
pub fn Aliases.collector(self, name: Str) -> Text? {
  usual: Text = if @collectors.get(key(name)) is some(known) { known } else { name }
  if placeholders.has(key(usual)) { none } else { usual }
}

// Makes "H.W. Bates", "HW Bates" and "h w  bates" the same.
pub fn key(name: Str) -> Text {
  unicode.name_key(unicode.words(name).join("").replace(".", ""))
}
