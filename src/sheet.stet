// Reads the columns that we need from a CSV file that people keep in a spreadsheet.
import csv
import unicode

// Something that's wrong with a whole file, so that no check can be made.
pub data Mistake { line: Size, message: Text }

// A column may go by several headings. The first of them that has anything under it is used.
pub data Column { headings: List<Text>, is_optional: Bool = false }

// The cells are trimmed, and in the order that their columns were asked for. A line break counts
// wherever it was, even at the edge of a cell or in a column that's ignored.
pub data Row { line: Size, cells: List<Text>, has_line_break: Bool = false }

// `passed_over` has each heading that wasn't read though it's filled in, and the one that was.
pub data Sheet { rows: List<Row>, passed_over: List<(Text, Text)> }

// Leaves out the rows that have nothing in these columns, such as a remark beside a table.
pub fn read(text: Str, columns: [Column]) -> List<Row> {
  read_all(text, columns).rows.filter(row => row.cells.any(cell => not cell.is_empty()))
}

// Leaves out only wholly blank rows. An optional column that the file lacks has empty cells.
pub fn read_all(text: Str, columns: [Column]) -> Sheet {
  read_sheet(text, columns) catch csv.ParseError(e) {
    fail Mistake { line: e.line, message: "{e.kind.message()}" }
  }
}

// One of the file's columns, and its cells so far.
data Source { heading: Text, at: Int, cells: List<Text> = [] }

fn read_sheet(text: Str, columns: [Column]) -> Sheet {
  // A `named_reader` would refuse a repeated heading, even in columns that we ignore.
  var reader = csv.reader(text, csv.guess_separator(text))
  header: List<Text> = if reader.next() { reader.row } else { [] }
  var choices = columns.map(column => find_sources(header, column))
  var rows = List<Row>()
  while reader.next() {
    if reader.row.size != header.size {
      fail csv.ParseError { line: reader.line, kind: :wrong_cell_count }
    }

    if reader.row.all(cell => unicode.trim(cell).is_empty()) { continue }
    has_line_break = reader.row.any(cell => cell.has('\n') or cell.has('\r'))
    rows.push(Row { line: reader.line, cells: [], has_line_break })
    for edit sources in choices {
      for edit source in sources { source.cells.push(unicode.trim(reader.row[source.at])) }
    }
  }

  var passed_over = List<(Text, Text)>()
  for edit sources in choices {
    sources.retain(source => source.cells.any(cell => not cell.is_empty()))
    for at, edit row in rows {
      row.cells.push(sources.first().map(used => used.cells[at]) else "")
    }

    for at in 1..sources.size { passed_over.push((sources[at].heading, sources[0].heading)) }
  }

  Sheet { rows, passed_over }
}

// The file's columns that have one of these headings, in the order of the headings.
fn find_sources(header: [Text], column: Column) -> List<Source> {
  var sources = List<Source>()
  for heading in column.headings {
    key = heading_key(heading)
    if sources.is_empty() and header.count(name => heading_key(name) == key) > 1 {
      fail Mistake { line: 1, message: "two columns are named {heading}" }
    }

    for at, name in header {
      if heading_key(name) == key { sources.push(Source { heading: unicode.trim(name), at }) }
    }
  }

  if sources.is_empty() and not column.is_optional {
    fail Mistake { line: 1, message: "no column is named {column.headings.join(" or ")}" }
  }

  sources
}

// Makes "Field number", "field_number" and "fieldNumber" the same.
fn heading_key(heading: Str) -> Text {
  unicode.words(heading).join("").lower_ascii().replace("_", "")
}
