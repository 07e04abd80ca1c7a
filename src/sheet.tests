const columns: List<Column> = [
  Column { headings: ["field_number", "recordNumber"] },
  Column { headings: ["note"], is_optional: true },
]

test "columns are found however their headings are typed" {
  expect read("Note;other;Field Number\r\n a ;x;7\r\n;;\r\nb;y;8\r\n", columns)
    == [Row { line: 2, cells: ["7", "a"] }, Row { line: 4, cells: ["8", "b"] }]
  expect read("\u{feff}recordNumber,x\n7,y\n", columns) == [Row { line: 2, cells: ["7", ""] }]
}

test "a row with only other columns filled in isn't blank" {
  text = "field_number,species\n,Carabus\n , \n7,\n"
  expect read_all(text, columns).rows.map(row => row.line) == [2, 4]
  expect read(text, columns).map(row => row.line) == [4]
}

test "a file that can't be read says where" {
  expect read(each("", "note\na\n"), columns) fails Mistake {
    line: 1,
    message: "no column is named field_number or recordNumber",
  }

  expect read("field_number,Field number\n", columns) fails Mistake {
    line: 1,
    message: "two columns are named field_number",
  }

  expect read("field_number,note\n1,a\n2,b,c\n", columns) fails Mistake { line: 3, .. }
  expect read("field_number,note\n1,a\n2\n", columns) fails Mistake { line: 3, .. }
}

test "a heading is the same wherever spaces and underscores are put in it" {
  (at, gap) = (each(0..=4), each(" ", "_", "\n", "\u{a0}", "\u{202f}"))
  heading = "{"note"[..at]}{gap}{"note"[at..]}"
  expect read("field_number,\"{heading}\"\n7,a\n", columns).map(row => row.cells) == [["7", "a"]]
}

test "two other columns may have the same heading" {
  expect read("remarks,field_number,remarks\na,7,b\n", columns).map(row => row.cells) == [["7", ""]]
}

test "so may two that are passed over" {
  sheet = read_all("field_number,recordNumber,Record number\n7,8,9\n", columns)
  expect sheet.rows.map(row => row.cells) == [["7", ""]]
  expect sheet.passed_over == [("recordNumber", "field_number"), ("Record number", "field_number")]
}
