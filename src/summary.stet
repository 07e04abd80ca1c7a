// The end of the report: its totals, and the notes on what was left out or couldn't be checked.
import ./catalog { Catalog, Record }
import ./periods { Periods }
import ./sections { Section }
import ./selection
import ./speeds { Speeds }
import ./wording

pub fn totals(specimens: Catalog, sections: [Section], flawed: Size) -> Text {
  size = specimens.records.size.with_noun("record", "records")
  people = specimens.collectors.size.with_noun("collector", "collectors")
  blamed = sections.sum(section => section.counts.blamed).with_commas()
  in_doubt = sections.sum(section => section.counts.in_doubt).with_commas()
  counts =
    "{blamed} probably wrong, {in_doubt} in doubt, {flawed.with_commas()} with unusable cells"
  "{size} by {people}: {counts}."
}

// Each note is one line, and they're in the order that they're printed.
pub fn notes(
  speeds: Speeds,
  specimens: Catalog,
  worked: Periods?,
  sections: [Section],
) -> List<Text> {
  records = specimens.records
  left_out = sections.flat_map(section => copy section.counts.left_out)
  var lines = note(records, "Checked against the label, so left out", left_out)
  lines += gap_notes(speeds, records, sections)
  if worked is some(given) { lines += period_notes(specimens, given, sections) }

  odd_numbers = sections.flat_map(section => without_usual_prefix(records, section))
  lines += note(records, "Field number only compared with those that have its prefix", odd_numbers)
  broken = specimens.positions_where(record => record.has_line_break)
  lines += note(records, "Read from several lines, so look for a stray quote mark", broken)
  for (unread, used) in specimens.passed_over {
    lines.push("Column not read: {unread}, since {used} was read in its place.")
  }

  var restarted = List<Str>()
  for section in sections {
    if section.numbering is :restarted(_) { restarted.push(section.collector.name) }
  }

  if not restarted.is_empty() {
    lines.push("Field numbers not checked: {restarted.join("; ")}.")
  }

  lines
}

// Names the records in the catalog's order. With none, there's no line.
fn note(records: [Record], title: Str, positions: [Size]) -> List<Text> {
  if positions.is_empty() { [] } else { ["{title}: {wording.names(records, positions.sorted())}."] }
}

// What kept a record from being fully checked. It's only noted for the first that applies.
table Gap      | title: Str {
  no_collector | "Not checked, with no collector"
  no_date      | "Not checked, with no date"
  no_other     | "Not checked, with no other dated record by the collector"
  no_place     | "Travel not checked, with no coordinates"
  no_speed     | "Travel not fully checked, with no speed for the date"
}

fn gap_notes(speeds: Speeds, records: [Record], sections: [Section]) -> List<Text> {
  // A record stays as nobody's unless a section has it.
  var gaps: List<Gap?> = List.filled(records.size, some(Gap.no_collector))
  for section in sections {
    is_alone = section.periods.is_empty() and dated(records, section).size == 1
    for position in section.collector.records {
      gaps[position] = match records[position].entry() {
        none => :no_date
        some(_) if is_alone => :no_other
        some(entry) if entry.place is none => :no_place
        some(entry) if not speeds.covers(section.shortened.get(position) else entry.days) =>
          :no_speed
        some(_) => none
      }
    }
  }

  positions = records.map(record => record.position)
  Gap.all.flat_map(
    gap => note(records, gap.title, positions.filter(position => gaps[position] == gap))
  )
}

// The collector's records that have a usable date.
fn dated(records: [Record], section: Section) -> List<Size> {
  section.collector.records.filter(position => records[position].entry() is not none)
}

fn period_notes(specimens: Catalog, worked: Periods, sections: [Section]) -> List<Text> {
  var no_periods = List<Size>()
  for section in sections {
    if section.periods.is_empty() { no_periods += dated(specimens.records, section) }
  }

  var lines = note(specimens.records, "No periods for the collector", no_periods)
  strays = worked.stray_lines(specimens.collectors)
  if not strays.is_empty() {
    lines.push("Periods for nobody in the catalog: {wording.lines(strays)}.")
  }

  lines
}

// Numbers are only compared within a prefix, and one such as 105-2 or 1,205 has its own by
// accident. After a restart, no numbers are compared at all.
fn without_usual_prefix(records: [Record], section: Section) -> List<Size> {
  if section.numbering is :restarted(_) { return [] }
  entries = selection.as_typed(records, section.collector)
  numbered = entries.filter(entry => entry.number is not none).map(entry => entry.record)
  groups = numbered.group_by(position => records[position].label.number?.prefix_key()).values()
  if groups.is_empty() { return [] }
  groups.sorted_by(group => -group.size)[1..].join([])
}
