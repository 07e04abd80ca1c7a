// Reads the columns that we need from a CSV file that people keep in a spreadsheet.
import csv
import unicode

// Something that's wrong with a whole file, so that no check can be made.
pub data Mistake { line: Size, message: Text }

// A column may go by several headings. The first of them that the file has is used.
pub data Column { headings: List<Text>, is_optional: Bool = false }

// The cells are trimmed, and in the order that their columns were asked for.
pub data Row { line: Size, cells: List<Text> }

// Leaves out the rows that have nothing in these columns, such as a remark beside a table.
pub fn read(text: Str, columns: [Column]) -> List<Row> {
  read_all(text, columns).filter(row => row.cells.any(cell => not cell.is_empty()))
}

// Leaves out only wholly blank rows. An optional column that the file lacks has empty cells.
pub fn read_all(text: Str, columns: [Column]) -> List<Row> {
  read_rows(text, columns) catch csv.ParseError(e) {
    fail Mistake { line: e.line, message: "{e.kind.message()}" }
  }
}

fn read_rows(text: Str, columns: [Column]) -> List<Row> {
  // A `named_reader` would refuse a repeated heading, even in columns that we ignore.
  var reader = csv.reader(text, csv.guess_separator(text))
  header: List<Text> = if reader.next() { reader.row } else { [] }
  positions = columns.map(column => find_column(header, column))
  var rows = List<Row>()
  while reader.next() {
    if reader.row.size != header.size {
      fail csv.ParseError { line: reader.line, kind: :wrong_cell_count }
    }

    if reader.row.all(cell => unicode.trim(cell).is_empty()) { continue }
    cells: List<Text> = positions.map(position => {
      if position is some(at) { Text(unicode.trim(reader.row[at])) } else { "" }
    })

    rows.push(Row { line: reader.line, cells })
  }

  rows
}

fn find_column(header: [Text], column: Column) -> Int? {
  for heading in column.headings {
    key = heading_key(heading)
    at = header.find_where(name => heading_key(name) == key) else continue
    if header.count(name => heading_key(name) == key) > 1 {
      fail Mistake { line: 1, message: "two columns are named {heading}" }
    }

    return at
  }

  if column.is_optional { return none }
  fail Mistake { line: 1, message: "no column is named {column.headings.join(" or ")}" }
}

// Makes "Field number", "field_number" and "fieldNumber" the same.
fn heading_key(heading: Str) -> Text {
  unicode.words(heading).join("").lower_ascii().replace("_", "")
}
