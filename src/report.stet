// Checks a whole catalog, and lays out what was found for a person to read.
import printf
import unicode
import ./catalog { Catalog, Field, Record }
import ./conflicts { Entry }
import ./corrections { Correction }
import ./dates { Span }
import ./findings { group_alike, split_by_gaps }
import ./periods { Periods }
import ./sections { Case, Section, section_for }
import ./selection
import ./speeds { Speeds }
import ./ticks { Notice }
import ./wording { name, names }

pub data Report { text: Text, is_clean: Bool }

type Page { text: Text = "" }

pub fn check(speeds: Speeds, specimens: Catalog, worked: Periods? = none) -> Report {
  sections = specimens.collectors
    .sorted_by(collector => unicode.name_key(collector.name))
    .map(collector => section_for(speeds, worked?.of(collector) else [], specimens, collector))
  flawed = specimens.records.filter_map(record => if record.is_flawed() {
    some(record.position)
  } else {
    none
  })

  var page = Page {}
  for section in sections { page.add_section(specimens.records, section) }
  page.add_flaws(specimens.records, sections, flawed)
  page.add_summary(speeds, specimens, worked, sections, flawed.size)
  Report {
    text: page.text,
    is_clean: flawed.is_empty() and sections.all(section => section.is_clean()),
  }
}

// Numbers are only compared within a prefix, and one such as 105-2 or 1,205 has its own by
// accident.
fn without_usual_prefix(records: [Record], entries: [Entry]) -> List<Size> {
  numbered = entries.filter(entry => entry.number is not none).map(entry => entry.record)
  groups = numbered.group_by(position => records[position].label.number?.prefix_key()).values()
  if groups.is_empty() { return [] }
  groups.sorted_by(group => -group.size)[1..].join([])
}

// The catalog's text may have control characters, which mustn't reach the terminal.
fn Page.add(edit self, line: Str) { @text.add("{printf.replace_control_chars(line)}\n") }

fn Page.add_heading(edit self, title: Str) {
  @add("== {title} ==")
  @add("")
}

fn Page.add_section(edit self, records: [Record], section: Section) {
  if section.is_empty() { return }
  @add_heading(section.collector.name)
  match section.numbering {
    :checked => {}
    :may_have_restarted => {
      @add(
        "If this collector started the field numbers again, name each run of them in a series column."
      )
      @add("")
    }
    :restarted(examples) => {
      @add(
        "So many field numbers are out of order that this collector probably started them again."
      )
      @add("See {names(records, examples)}.")
      @add(
        "Only travel was checked. To check the numbers, name each run of them in a series column."
      )
      @add("")
    }
  }

  for case in section.cases { @add_case(records, section, case) }
}

fn Page.add_case(edit self, records: [Record], section: Section, case: Case) {
  Notice { finding, shown, .. } = case.notice
  suspects = finding.suspects()
  match finding {
    :uncovered(_) | :blame(_) => @add("Probably wrong: {names(records, finding.implicated())}")
    :doubt(_) => {
      which = if shown.size == 2 { "Either" } else { "Any of these" }
      @add("{which} could be wrong: {names(records, shown.keys(), "or")}")
    }
  }

  @add_table(records, shown.keys())
  for position in shown {
    if section.shortened.get(position) is some(days) {
      @add("  {wording.shortened(records[position], days)}")
    }
  }

  if finding is :uncovered(_) {
    @add("  {wording.uncovered(section.periods, records, suspects[0].entry)}")
  }

  for reason in case.reasons { @add("  {reason.text}") }
  for group in group_alike(suspects).flat_map(alike => split_by_gaps(alike)) {
    who = names(records, group.map(suspect => suspect.entry.record))
    @add_corrections(records, who, group[0].corrections)
  }

  @add("")
}

fn Page.add_table(edit self, records: [Record], positions: [Size]) {
  rows = positions.map(position => {
    record = records[position]
    row: List<Text> = [
      record.id,
      "line {record.line}",
      record.date,
      record.place,
      record.number,
      record.locality,
    ]
    row
  })

  for line in unicode.format_table(rows, []).lines() { @add("  | {line.trim_end()}") }
}

fn Page.add_corrections(edit self, records: [Record], who: Str, found: [Correction]) {
  if found.is_empty() { @add("  No common slip would make {who} fit.") }
  for correction in found {
    if correction.is_borne_out() {
      @add("  {who} would fit with {wording.change(correction)}.")
      @add("      before: {wording.neighbor(records, correction.entry, correction.before)}")
      @add("      after:  {wording.neighbor(records, correction.entry, correction.after)}")
    } else {
      @add("  Nothing rules out {wording.change(correction)} for {who}, but no record is near it.")
    }
  }
}

fn Page.add_flaws(edit self, records: [Record], sections: [Section], flawed: [Size]) {
  if flawed.is_empty() { return }
  @add_heading("Cells that couldn't be used")
  repairs = Map.of_pairs(
    sections.flat_map(section => section.repairs.map((position, found) => (position, found)))
  )
  for position in flawed {
    record = records[position]
    @add("Needs a look: {name(record)}")
    @add_table(records, [record.position])
    for field in Field.all {
      if record.flaw(field) is some(flaw) { @add("  {flaw}") }
    }

    if repairs.get(record.position) is some(found) and not found.is_empty() {
      @add_corrections(records, name(record), found)
    }

    @add("")
  }
}

fn Page.add_summary(
  edit self,
  speeds: Speeds,
  specimens: Catalog,
  worked: Periods?,
  sections: [Section],
  flawed: Int,
) {
  records = specimens.records
  var alone = Set<Size>()
  var shortened = Map<Size, Span>()
  var odd_numbers = List<Size>()
  var restarted = List<Text>()
  for section in sections {
    typed = selection.as_typed(records, section.collector)
    if section.periods.is_empty() and typed is [only] { alone.add(only.record) }
    for position, days in section.shortened { shortened[position] = days }
    if section.numbering is :restarted(_) {
      restarted.push(section.collector.name)
    } else {
      odd_numbers.append(without_usual_prefix(records, typed))
    }
  }

  blamed = sections.sum(section => section.counts.blamed)
  in_doubt = sections.sum(section => section.counts.in_doubt)
  left_out = sections.flat_map(section => copy section.counts.left_out)
  credited = Set.of(specimens.collectors.flat_map(collector => collector.records))
  var no_collector = List<Size>(), no_date = List<Size>(), no_place = List<Size>()
  var no_other = List<Size>(), no_speed = List<Size>()
  for record in records {
    match record.entry() {
      _ if not credited.has(record.position) => no_collector.push(record.position)
      none => no_date.push(record.position)
      some(_) if alone.has(record.position) => no_other.push(record.position)
      some(entry) if entry.place is none => no_place.push(record.position)
      some(entry) if not speeds.covers(shortened.get(record.position) else entry.days) =>
        no_speed.push(record.position)
      some(_) => {}
    }
  }

  size = records.size.with_noun("record", "records")
  people = specimens.collectors.size.with_noun("collector", "collectors")
  counts = "{blamed.with_commas()} probably wrong, {in_doubt.with_commas()} in doubt"
  @add("{size} by {people}: {counts}, {flawed.with_commas()} with unusable cells.")
  @add_note(records, "Checked against the label, so left out", left_out.sorted())
  @add_note(records, "Not checked, with no collector", no_collector)
  @add_note(records, "Not checked, with no date", no_date)
  @add_note(records, "Not checked, with no other dated record by the collector", no_other)
  @add_note(records, "Travel not checked, with no coordinates", no_place)
  @add_note(records, "Travel not fully checked, with no speed for the date", no_speed)
  if worked is some(given) { @add_period_notes(specimens, given) }
  @add_note(
    records,
    "Field number only compared with those that have its prefix",
    odd_numbers.sorted(),
  )
  broken = records.filter(record => record.has_line_break).map(record => record.position)
  @add_note(records, "Read from several lines, so look for a stray quote mark", broken)
  for (unread, used) in specimens.passed_over {
    @add("Column not read: {unread}, since {used} was read in its place.")
  }

  if not restarted.is_empty() { @add("Field numbers not checked: {restarted.join("; ")}.") }
}

fn Page.add_period_notes(edit self, specimens: Catalog, worked: Periods) {
  no_periods = specimens.collectors
    .filter(collector => worked.of(collector).is_empty())
    .flat_map(collector => collector.records)
    .filter(position => specimens.records[position].entry() is not none)
  @add_note(specimens.records, "No periods for the collector", no_periods.sorted())
  strays = worked.stray_lines(specimens.collectors)
  if not strays.is_empty() {
    @add("Periods for nobody in the catalog: {wording.lines(strays)}.")
  }
}

fn Page.add_note(edit self, records: [Record], note: Str, positions: [Size]) {
  if not positions.is_empty() { @add("{note}: {names(records, positions)}.") }
}
