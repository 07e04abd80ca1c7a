// The names that one collector goes by.
import unicode
import ./sheet { Column, Mistake, Row }

// Has the collector for each name in the alias file, by the name's key and then by its words.
pub type Aliases { collectors: Map<Text, Spellings> }
type Spellings = Map<List<Text>, Text>

const columns: List<Column> = [Column { headings: ["alias"] }, Column { headings: ["collector"] }]

// Many people are behind each of these keys, so their records can't be held against each other.
const placeholders = [
  "", "?", "-", "unknown", "anon", "anonymous", "illegible", "n/a", "na", "null", "nodata", "scoll",
]

pub fn Aliases.empty() -> Aliases { Aliases { collectors: Map() } }

pub fn read(text: Str) -> Aliases { from_rows(sheet.read(text, columns)) }

fn from_rows(rows: [Row]) -> Aliases {
  // Both of a row's names go to that row's collector, whatever the other rows say.
  claim if succeeds {
    every row in rows {
      every name in row.cells {
        if result.look_up(name) returns found {
          found is some(usual) and key(usual) == key(row.cells[1])
        }
      }
    }
  }

  var collectors = Map<Text, Spellings>()
  for at, row in rows {
    invariant every done in rows[..at] {
      done.cells.size == 2 and every name in done.cells { lists(collectors, name, done.cells[1]) }
    }

    [alias, collector] = row.cells else panic("there's a cell for each column")
    if alias.is_empty() or collector.is_empty() {
      fail Mistake { line: row.line, message: "a row needs both an alias and a collector" }
    }

    // A collector's own name stands for that collector, so it can't also be someone else's alias.
    for name in [collector, alias] {
      known = collectors.get_or_insert(key(name), Map()).get_or_insert(words(name), collector)
      if key(known) != key(collector) {
        fail Mistake {
          line: row.line,
          message: "{name} would stand for both {known} and {collector}",
        }
      }
    }
  }

  Aliases { collectors }
}

spec fn lists(collectors: Map<Text, Spellings>, name: Str, collector: Str) -> Bool {
  collectors.get(key(name)) is some(spellings)
    and spellings.get(words(name)) is some(known)
    and key(known) == key(collector)
}

// Returns the collector's usual name, or none if the name doesn't say who it was.
pub fn Aliases.collector(self, name: Str) -> Text? {
  usual = try @look_up(name)
  if is_nobody(usual) { none } else { usual }
}

fn is_nobody(name: Str) -> Bool {
  whole = key(name)
  inside =
    whole.strip_prefix("[")?.strip_suffix("]") else whole.strip_prefix("(")?.strip_suffix(")")
  placeholders.has(inside else whole)
}

// A name's words only matter if the aliases give its key to several collectors.
fn Aliases.look_up(self, name: Str) -> Text? {
  claim if @collectors.get(key(name)) is some(listed) and listed.get(words(name)) is some(known) {
    result is some(usual) and key(usual) == key(known)
  }

  spellings = @collectors.get(key(name)) else return name
  people = spellings.values()
  if people.all(other => key(other) == key(people[0])) { return people[0] }
  spellings.get(words(name))
}

// Makes "H.W. Bates", "HW Bates" and "h w  bates" the same.
pub fn key(name: Str) -> Text {
  unicode.name_key(unicode.words(name).join("").replace(".", ""))
}

// Keeps "O. Berg" apart from "Oberg", but not from "o.berg".
fn words(name: Str) -> List<Text> {
  unicode.words(name.replace(".", " ")).map(word => unicode.name_key(word))
}
