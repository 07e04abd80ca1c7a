// The end of the report: its totals, and the notes on what was left out or couldn't be checked.
import ./catalog { Catalog, Record }
import ./periods { Periods }
import ./sections { Section }
import ./speeds { Speeds }
import ./wording

pub fn totals(specimens: Catalog, sections: [Section], flawed: Size) -> Text {
  size = specimens.records.size.with_noun("record", "records")
  people = specimens.collectors.size.with_noun("collector", "collectors")
  blamed = sections.sum(section => section.counts.blamed).with_commas()
  in_doubt = sections.sum(section => section.counts.in_doubt).with_commas()
  counts =
    "{blamed} probably wrong, {in_doubt} in doubt, {flawed.with_commas()} with unusable cells"
  "{size} by {people}: {counts}."
}

// Each note is one line, and they're in the order that they're printed.
pub fn notes(
  speeds: Speeds,
  specimens: Catalog,
  worked: Periods?,
  sections: [Section],
) -> List<Text> {
  records = specimens.records
  left_out = sections.flat_map(section => copy section.counts.left_out)
  var lines = note(records, "Checked against the label, so left out", left_out)
  lines += gap_notes(speeds, records, sections)
  if worked is some(given) { lines += period_notes(specimens, given, sections) }

  odd_numbers = sections.flat_map(section => copy section.odd_numbers)
  lines += note(records, "Field number only compared with those that have its prefix", odd_numbers)
  broken = specimens.positions_where(record => record.has_line_break)
  lines += note(records, "Read from several lines, so look for a stray quote mark", broken)
  for (unread, used) in specimens.passed_over {
    lines.push("Column not read: {unread}, since {used} was read in its place.")
  }

  var restarted = List<Str>()
  for section in sections {
    if section.numbering is :restarted(_) { restarted.push(section.collector.name) }
  }

  if not restarted.is_empty() {
    lines.push("Field numbers not checked: {restarted.join("; ")}.")
  }

  lines
}

// Names the records in the catalog's order. With none, there's no line.
fn note(records: [Record], title: Str, positions: [Size]) -> List<Text> {
  if positions.is_empty() { [] } else { ["{title}: {wording.names(records, positions.sorted())}."] }
}

// What kept a record from being fully checked. It's only noted for the first that applies.
table Gap      | title: Str {
  no_collector | "Not checked, with no collector"
  no_date      | "Not checked, with no date"
  no_other     | "Not checked, with no other dated record by the collector"
  no_place     | "Travel not checked, with no coordinates"
  no_speed     | "Travel not fully checked, with no speed for the date"
}

fn gap_notes(speeds: Speeds, records: [Record], sections: [Section]) -> List<Text> {
  // A record stays as nobody's unless a section has it.
  var gaps: List<Gap?> = List.filled(records.size, some(Gap.no_collector))
  for section in sections {
    for position in section.collector.records {
      gaps[position] = match records[position].entry() {
        none => :no_date
        some(_) if section.has_lone_record => :no_other
        some(entry) if entry.place is none => :no_place
        some(entry) if not speeds.covers(section.shortened.get(position) else entry.days) =>
          :no_speed
        some(_) => none
      }
    }
  }

  var noted = Gap.all.map(_ => List<Size>())
  for position, found in gaps {
    if found is some(gap) { noted[Int(gap)].push(position) }
  }

  Gap.all.flat_map(gap => note(records, gap.title, noted[Int(gap)]))
}

fn period_notes(specimens: Catalog, worked: Periods, sections: [Section]) -> List<Text> {
  var no_periods = List<Size>()
  for section in sections {
    if not section.periods.is_empty() { continue }
    no_periods += section.collector.records.filter(
      position => specimens.records[position].entry() is not none
    )
  }

  var lines = note(specimens.records, "No periods for the collector", no_periods)
  strays = worked.stray_lines(specimens.collectors)
  if not strays.is_empty() {
    lines.push("Periods for nobody in the catalog: {wording.lines(strays)}.")
  }

  lines
}
