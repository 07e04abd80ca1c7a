// The specimen records, as typed and as understood.
import unicode
import ./aliases { Aliases }
import ./conflicts { Entry, Number }
import ./dates { TypedDate }
import ./field_numbers { TypedNumber }
import ./places { Place, TypedPlace }
import ./sheet { Column, Mistake }

// The second headings are Darwin Core's, which most collection databases export.
const columns: List<Column> = [
  Column { headings: ["catalog_number", "id"] },
  Column { headings: ["collector", "recordedBy"] },
  Column { headings: ["date", "eventDate"] },
  Column { headings: ["latitude", "decimalLatitude"] },
  Column { headings: ["longitude", "decimalLongitude"] },
  Column { headings: ["recordNumber", "field_number"] },
  Column { headings: ["series"], is_optional: true },
  Column { headings: ["locality"], is_optional: true },
  Column { headings: ["label_checked"], is_optional: true },
]

pub table Field | title: Str {
  date          | "date"
  place         | "coordinates"
  number        | "field number"
}

// Each part is none if its cell is blank or can't be read.
pub data Label { date: TypedDate?, place: TypedPlace?, number: TypedNumber? }

pub data Record {
  position: Size,
  line: Size,
  has_line_break: Bool,
  id: Text,
  shares_id: Bool,  // Whether another row has exactly this id
  locality: Text,
  date: Text,  // This and the next two are as they were typed.
  place: Text,
  number: Text,
  label: Label,
  sequence: Int,     // The same for all records with one prefix and one series
  has_series: Bool,  // Whether its cell in the series column is filled in
}

pub data Collector { name: Text, records: List<Size> }

// A record that names no collector is in nobody's list. The ticks are kept apart from the records,
// so that the code which judges those can't see them.
pub type Catalog {
  pub readonly records: List<Record>,
  pub readonly collectors: List<Collector>,
  pub readonly ticked: Set<Size>,  // The records that were checked against their labels
  pub readonly passed_over: List<(Text, Text)>,  // A column that wasn't read, and the one that was
}
  claim every at, record in @records { record.position == at }

pub fn Catalog.positions_where(self, is_wanted: fn(Record) -> Bool) -> List<Size> {
  var positions = List<Size>()
  for position, record in @records {
    if is_wanted(record) { positions.push(position) }
  }

  positions
}

pub fn read(text: Str, known: Aliases) -> Catalog {
  typed = sheet.read_all(text, columns)
  var rows_by_id = Map<Text, Int>()
  for row in typed.rows { rows_by_id.increment(row.cells[0]) }

  var records = List<Record>(), names = List<Text?>(), ticked = Set<Size>()
  var sequences = Map<(Text, Text?), Int>()
  for position, row in typed.rows {
    invariant records.size == position and every at, record in records { record.position == at }

    [id, name, date, latitude, longitude, number, series, locality, checked] =
      row.cells else panic("there's a cell for each column")
    label = Label {
      date: dates.parse(date),
      place: places.parse(latitude, longitude),
      number: field_numbers.parse(number),
    }

    place: Text = if latitude.is_empty() and longitude.is_empty() {
      ""
    } else {
      "{latitude}, {longitude}"
    }

    sequence =
      sequences.get_or_insert((unicode.name_key(series), label.number?.prefix_key()), position)
    records.push(Record {
      position,
      line: row.line,
      has_line_break: row.has_line_break,
      id,
      shares_id: rows_by_id[id] > 1,
      locality,
      date,
      place,
      number,
      label,
      sequence,
      has_series: not series.is_empty(),
    })

    names.push(known.collector(name))
    if is_tick(checked, row.line) { ticked.add(position) }
  }

  Catalog {
    records,
    collectors: group_by_collector(names).values(),
    ticked,
    passed_over: typed.passed_over,
  }
}

fn is_tick(cell: Str, line: Size) -> Bool {
  match cell.lower_ascii() {
    "yes" => true
    "no" | "" => false
    else => fail Mistake { line, message: "label_checked has to be yes, no or blank" }
  }
}

// Takes each record's collector by their usual name. A record is listed under that name's key, and
// under no other.
fn group_by_collector(names: [Text?]) -> Map<Text, Collector> {
  claim every key, collector in result {
    every position in collector.records {
      names.get(position) is some(some(name)) and aliases.key(name) == key
    }
  }

  claim every position, name in names {
    if name is some(usual) {
      result.get(aliases.key(usual)) is some(collector) and collector.records.has(position)
    }
  }

  var collectors = Map<Text, Collector>()
  for position, name in names {
    invariant every at in 0..position {
      if names[at] is some(usual) {
        collectors.get(aliases.key(usual)) is some(collector) and collector.records.has(at)
      }
    }

    usual = name else continue
    collectors.get_or_insert(aliases.key(usual), Collector { name: usual, records: [] }).records
      .push(position)
  }

  collectors
}

// What the record would say if this were its label. Without a date, it says nothing.
pub fn Record.entry_with(self, label: Label) -> Entry? {
  // No record is compared as if it were at 0, 0, as it's typed or as it's corrected.
  claim if result?.place is some(place) { place.latitude != 0 or place.longitude != 0 }

  Entry {
    record: @position,
    days: try label.date?.days(),
    place: label.location(),
    number: label.number?.value().map(value => Number { sequence: @sequence, value }),
  }
}

pub fn Record.entry(self) -> Entry? { @entry_with(@label) }

// The date, if it's typed with two ends. A month or a year alone isn't a range.
pub fn Label.range(self) -> TypedDate? {
  if @date?.end is none { none } else { @date }
}

// Databases export 0, 0 for "no coordinates", so in the catalog that counts as two blank cells.
fn Label.has_zeros(self) -> Bool { @place == TypedPlace { latitude: 0, longitude: 0 } }

fn Label.location(self) -> Place? {
  if @has_zeros() { none } else { @place?.place() }
}

pub fn Label.is_usable(self, field: Field) -> Bool {
  match field {
    :date => @date?.days() is not none
    :place => @location() is not none
    :number => @number?.value() is not none
  }
}

// Says what's wrong with a field that's filled in, but can't be used.
pub fn Record.flaw(self, field: Field) -> Str? {
  if @label.is_usable(field) { return none }
  match field {
    :date if @date.is_empty() => none
    :date if @label.date is none => "The date can't be read."
    :date => "The date isn't on the calendar."
    :place if @place.is_empty() or @label.has_zeros() => none
    :place if @label.place is none => "The coordinates can't be read."
    :place => "The coordinates aren't on the globe."

    // "s.n." is the usual way to write that there's no number.
    :number if aliases.key(@number) is "" | "sn" => none
    :number => "The field number can't be read."
  }
}

pub fn Record.is_flawed(self) -> Bool { Field.all.any(field => @flaw(field) is not none) }
