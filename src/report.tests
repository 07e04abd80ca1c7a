import printf
import ./aliases { Aliases }
import ./conflicts { Entry }
import ./printed
import ./reviews
import ./samples { Sketch, Small, catalog_of, model_rules_out, small_world_speeds }
import ./wording

const sample: [u8] = embed "../examples/catalog.csv"

fn model_is_possible(others: [Entry], subject: Entry) -> Bool {
  for day in subject.days.first..=subject.days.last {
    if not others.any(other => model_rules_out(other, subject, day)) { return true }
  }

  false
}

test "the printed report blames, shows and passes the right records" (sketches: List<Sketch>) {
  specimens = catalog_of(sketches)
  report = check(small_world_speeds(), specimens)
  shown = printed.read(report.text)
  entries = specimens.records.filter_map(record => record.entry())
  blamed = entries.filter(entry => shown.blamed.has("r{entry.record}"))
  for finding in shown.findings() {
    expect finding.named() == finding.ids.first_items(finding.named().size)

    // Those that are blamed together are from one stop.
    together = blamed.filter(entry => finding.ids.has("r{entry.record}"))
    expect Set.of(together.map(entry => (entry.days, entry.place))).size <= 1
  }

  expect report.is_clean == entries.all(entry => model_is_possible(entries, entry))
  for entry in entries {
    others = entries.filter(other => not blamed.has(other))
    if blamed.has(entry) {
      // No one other record could be the cause.
      expect not model_is_possible(others, entry)
      for rival in others {
        expect not model_is_possible(others.filter(other => other != rival), entry)
      }
    } else if not model_is_possible(others, entry) {
      expect shown.doubted.has("r{entry.record}")
    }
  }
}

test "a printed side is only empty if it is for each record that's named" (
  stop: Sketch,
  number: Small?,
  others: List<Sketch>,
) {
  specimens = catalog_of([stop, Sketch { ..stop, number }] + others)
  records = specimens.records
  lines = check(small_world_speeds(), specimens).text.lines().map(line => Text(line))
  suspects = reviews.review(small_world_speeds(), [], records, specimens.collectors[0]).findings
    .flat_map(finding => copy finding.suspects())
  for at, line in lines {
    (who, some(change)) = line.cut_text(" would fit with ") else continue
    printed = lines[at + 1..at + 3].join("\n")
    if not printed.contains("no record") { continue }
    for suspect in suspects.filter(suspect => who.contains("r{suspect.entry.record}")) {
      own = suspect.corrections.first_where(correction => change == "{wording.change(correction)}.")
        else panic("the advice is the suspect's own")
      expect printed.contains("before: {wording.neighbor(records, own.entry, own.before)}")
      expect printed.contains("after:  {wording.neighbor(records, own.entry, own.after)}")
    }
  }
}

test "damaged input is reported or refused, and nothing worse" (position: u16, new_byte: u8?) {
  var input = copy sample
  at = Int(position) % input.size
  if new_byte is some(byte) { input[at] = byte } else { input.truncate(at) }
  specimens = catalog.read(input.utf8_lossy(), Aliases.empty()) catch _ { return }
  text = check(samples.steady(600), specimens).text
  expect text.contains(" with unusable cells.")

  // Each row has six commas between its cells, and the few others are inside quotes.
  rows = max(input.count(byte => byte == ',') / 6 - 1, 0)  // The header may be cut short.
  expect text.lines().any(line => line.starts_with("{rows} record"))
  unchecked = text.lines().filter(line => line.starts_with("Not checked")).join("")
  for record in specimens.records {
    lists = specimens.collectors.count(collector => collector.records.has(record.position))
    name = printf.replace_control_chars(wording.name(record))
    has_company = specimens.collectors.any(collector => {
      collector.records.has(record.position)
        and collector.records.count(other => specimens.records[other].entry() is not none) > 1
    })

    expect (lists == 1 and record.entry() is not none and has_company) or unchecked.contains(name)
  }
}

// A cell of a row is as it should be, or blank, or of no use.
type Cell = good | blank | unreadable | unreal
data Damage { is_named: Bool, collector: Cell, date: Cell, place: Cell, number: Cell }
type Damages = List<Damage> where it.size <= 16

table cells(cell: Cell) -> (Str, Str, Str) {
  :good       => ("1923-05-03", "10,20", "7")
  :blank      => ("", " , ", "")
  :unreadable => ("3.5.1923", "10,", "lost")
  :unreal     => ("1923-02-30", "100,20", "99999999999999999999")
}

// Each row has a collector of its own, and a rival that clashes with it by travel and by number.
// So a row that's really compared shows up in doubt.
fn with_rivals(rows: [Damage]) -> Text {
  var text = "id,collector,date,latitude,longitude,field_number,species\n"
  for at, row in rows {
    id: Text = if row.is_named { "r{at}" } else { "" }
    collector: Text = match row.collector {
      :good => "C{at}"
      :blank => ""
      :unreadable => "illegible"
      :unreal => "Anon."
    }

    text.add("{id},{collector},{cells(row.date).0},{cells(row.place).1},{cells(row.number).2},x\n")
    text.add("rival{at},C{at},1923-05-04,-10,-160,6,x\n")
  }

  text
}

const no_other = "Not checked, with no other dated record by the collector"

fn model_note(title: Str, names: [Text]) -> List<Text> {
  var parts = copy names.first_items(5)
  if names.size > 5 { parts.push("{names.size - 5} more") }
  last = parts.pop() else return []
  ["{title}: {parts.join(", ")}{if parts.is_empty() { "" } else { " and " }}{last}."]
}

fn expect_every_row_accounted_for(rows: [Damage]) {
  text = check(samples.steady(600), catalog.read(with_rivals(rows), Aliases.empty())).text
  shown = printed.read(text)
  var no_collector = List<Text>(), no_date = List<Text>(), no_place = List<Text>()
  var alone = List<Text>(), doubts = 0, flawed = 0
  for at, row in rows {
    name: Text = if row.is_named { "r{at}" } else { "line {2 * at + 2}" }
    is_placed_in_time = row.collector == :good and row.date == :good
    is_compared = is_placed_in_time and (row.place == :good or row.number == :good)
    expect text.contains("Either could be wrong: {name} or rival{at}\n") == is_compared
    if is_compared { doubts += 2 }
    if not is_placed_in_time { alone.push("rival{at}") }

    flaws = [("date", row.date), ("coordinates", row.place), ("field number", row.number)].filter(
      ((_, cell)) => cell is :unreadable | :unreal
    )
    block = shown.blocks.first_where(block => block.heading == "Needs a look: {name}")
    expect (block is none) == flaws.is_empty()
    for (field, _) in flaws {
      expect block is some(said) and said.below.any(line => line.starts_with("  The {field} "))
    }

    if not flaws.is_empty() { flawed += 1 }

    if row.collector != :good {
      no_collector.push(name)
    } else if row.date != :good {
      no_date.push(name)
    } else if row.place != :good {
      no_place.push(name)
    }
  }

  totals = "{2 * rows.size} records by {rows.size.with_noun("collector", "collectors")}"
  summary = ["{totals}: 0 probably wrong, {doubts} in doubt, {flawed} with unusable cells."]
    + model_note("Not checked, with no collector", no_collector)
    + model_note("Not checked, with no date", no_date)
    + model_note(no_other, alone)
    + model_note("Travel not checked, with no coordinates", no_place)
  expect shown.ending == summary and text.ends_with("\n")
}

test "each row is compared or named as not checked" (rows: Damages) {
  expect_every_row_accounted_for(rows)
}

test "so is a row with any mix of cells" {
  var rows = List<Damage>()
  for date in Cell.all {
    for place in Cell.all {
      for number in Cell.all {
        rows.push(Damage { is_named: true, collector: :good, date, place, number })
      }
    }
  }

  (is_named, collector) = (each(true, false), each(Cell.all))
  for row in rows {
    expect_every_row_accounted_for([Damage { ..row, is_named, collector }])
  }
}

// It's by one of a few collectors, or by nobody.
data Stray { collector: Few?, date: Cell }
type Few = Int where 0 <= it <= 6

test "where any two records would clash, each is in a finding or counted as not checked" (
  strays: List<Stray>,
) {
  var rows = List<Text>()
  for at, stray in strays.first_items(16) {
    collector: Text = stray.collector.map(number => "C{number}") else ""
    rows.push("r{at},{collector},{cells(stray.date).0},1,{at * 10},")
  }

  report = report_of("id,collector,date,latitude,longitude,field_number", rows)
  shown = printed.read(report)
  expect shown.blamed.size + shown.doubted.size + shown.unchecked == rows.size
}

test "a lone record gets no note about its place or its speed as well" {
  row = each("a,X,1923,,,", "a,X,1293,1,0,")
  specimens =
    catalog.read("id,collector,date,latitude,longitude,field_number\n{row}", Aliases.empty())
  report = check(speeds.read("from,to,km_per_day\n1800,,100\n"), specimens)
  expect report.is_clean and report.text.ends_with("unusable cells.\n{no_other}: a.\n")
}

const number_forms: List<Text> = ["N", "no. N", "Na", "N.0", "N-1", "N/2", "1,N", "B-N", "1923/N"]

test "of two numbers that are out of order, one is shown or named as not fully compared" (
  forms: [u8; 5],
) {
  var text = "id,collector,date,latitude,longitude,field_number\n"
  for at, form in forms {
    number = number_forms[Int(form) % number_forms.size]
    text.add("r{at},X,1923-05-0{at + 1},1,0,\"{number.replace("N", "{900 - at}")}\"\n")
  }

  report = check(samples.steady(600), catalog.read(text, Aliases.empty())).text
  note = report.cut_text("\nField number only compared").1 else ""
  shown = printed.read(report).blocks.flat_map(block => copy block.ids)
  silent = List
    .filled_by(forms.size, at => "r{at}")
    .filter(id => not shown.has(id) and not note.contains(id))
  expect silent.size <= 1
}

test "under either of a column's headings, what's filled in is read or named as not read" {
  plain = ["id", "collector", "date", "latitude", "longitude", "field_number"]
  darwin = [
    "catalogNumber", "recordedBy", "eventDate", "decimalLatitude", "decimalLongitude",
    "recordNumber",
  ]
  rows = [["a", "X", "1923-05-03", "1", "2", "9"], ["b", "X", "1923-05-04", "3", "90", "2"]]
  usual = report_of(plain.join(","), rows.map(row => row.join(",")))

  at = each(0..plain.size)
  both = "{plain.join(",")},{darwin[at]}"
  expect report_of(both, rows.map(row => "{row.join(",")},")) == usual
  moved = rows.map(row => "{(row[..at] + [""] + row[at + 1..]).join(",")},{row[at]}")
  expect report_of(both, moved) == usual

  twice = report_of(both, rows.map(row => "{row.join(",")},{row[at]}"))
  expect twice.strip_prefix(usual) is some(note)
    and note.contains(plain[at])
    and note.contains(darwin[at])
}

fn report_of(header: Str, rows: [Text]) -> Text {
  check(samples.steady(600), catalog.read("{header}\n{rows.join("\n")}", Aliases.empty())).text
}

const several_lines = "Read from several lines, so look for a stray quote mark"

// The first three have no line break. The last is what two ditto marks leave in a cell.
const cell_forms: List<Text> = ["_", " _\t", "_, \"\"", "_\n", "\r\n_", "_\r", "_,x\nr,_"]

data OddCell { column: Column, form: Form }
type Column = Int where 0 <= it <= 7
type Form = Int where 0 <= it <= 6

test "just the records with a line break in any cell are named for it" (odd_cells: List<OddCell>) {
  var rows = List<Text>(), expected = List<Text>()
  for at, odd in odd_cells.first_items(12) {
    var cells: List<Text> = ["r{at}", "X", "1923", "1", "0", "", "Manaus", ""]
    cells[odd.column] = cell_forms[odd.form].replace("_", cells[odd.column])
    rows.push(cells.map(cell => "\"{cell}\"").join(","))
    if odd.form >= 3 { expected.push(printf.replace_control_chars(cells[0].trim())) }
  }

  report = report_of("id,collector,date,latitude,longitude,field_number,locality,remarks", rows)
  notes = report.lines().filter(line => line.starts_with(several_lines)).map(line => Text(line))
  expect notes == model_note(several_lines, expected)
}

test "that note comes between those on prefixes and on columns" {
  header = "id,collector,date,latitude,longitude,field_number,recordNumber"
  rows: List<Text> = ["a,X,1923,1,0,1,1", "b,X,1923,1,0,\"2\n\",B2"]
  expect report_of(header, rows) == """
    2 records by 1 collector: 0 probably wrong, 0 in doubt, 0 with unusable cells.
    Field number only compared with those that have its prefix: b.
    {several_lines}: b.
    Column not read: field_number, since recordNumber was read in its place.

    """
}
