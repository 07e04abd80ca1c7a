// Checks a whole catalog, and lays out what was found for a person to read.
import printf
import unicode
import ./catalog { Catalog, Field, Record }
import ./corrections { Correction }
import ./findings { group_alike, split_by_gaps }
import ./periods { Periods }
import ./sections { Case, Section, section_for }
import ./speeds { Speeds }
import ./summary
import ./ticks { Notice }
import ./wording { name, names }

pub data Report { text: Text, is_clean: Bool }

type Page { text: Text = "" }

pub fn check(speeds: Speeds, specimens: Catalog, worked: Periods? = none) -> Report {
  sections = specimens.collectors
    .sorted_by(collector => unicode.name_key(collector.name))
    .map(collector => section_for(speeds, worked?.of(collector) else [], specimens, collector))
  flawed = specimens.records.filter_map(record => if record.is_flawed() {
    some(record.position)
  } else {
    none
  })

  var page = Page {}
  for section in sections { page.add_section(specimens.records, section) }
  page.add_flaws(specimens.records, sections, flawed)
  page.add(summary.totals(specimens, sections, flawed.size))
  for note in summary.notes(speeds, specimens, worked, sections) { page.add(note) }
  Report {
    text: page.text,
    is_clean: flawed.is_empty() and sections.all(section => section.is_clean()),
  }
}

// The catalog's text may have control characters, which mustn't reach the terminal.
fn Page.add(edit self, line: Str) { @text.add("{printf.replace_control_chars(line)}\n") }

fn Page.add_heading(edit self, title: Str) {
  @add("== {title} ==")
  @add("")
}

fn Page.add_section(edit self, records: [Record], section: Section) {
  if section.is_empty() { return }
  @add_heading(section.collector.name)
  match section.numbering {
    :checked => {}
    :may_have_restarted => {
      @add(
        "If this collector started the field numbers again, name each run of them in a series column."
      )
      @add("")
    }
    :restarted(examples) => {
      @add(
        "So many field numbers are out of order that this collector probably started them again."
      )
      @add("See {names(records, examples)}.")
      @add(
        "Only travel was checked. To check the numbers, name each run of them in a series column."
      )
      @add("")
    }
  }

  for case in section.cases { @add_case(records, section, case) }
}

fn Page.add_case(edit self, records: [Record], section: Section, case: Case) {
  Notice { finding, shown, .. } = case.notice
  suspects = finding.suspects()
  match finding {
    :uncovered(_) | :blame(_) => @add("Probably wrong: {names(records, finding.implicated())}")
    :doubt(_) => {
      which = if shown.size == 2 { "Either" } else { "Any of these" }
      @add("{which} could be wrong: {names(records, shown.keys(), "or")}")
    }
  }

  @add_table(records, shown.keys())
  for position in shown {
    if section.shortened.get(position) is some(days) {
      @add("  {wording.shortened(records[position], days)}")
    }
  }

  if finding is :uncovered(_) {
    @add("  {wording.uncovered(section.periods, records, suspects[0].entry)}")
  }

  for reason in case.reasons { @add("  {reason.text}") }
  for group in group_alike(suspects).flat_map(alike => split_by_gaps(alike)) {
    who = names(records, group.map(suspect => suspect.entry.record))
    @add_corrections(records, who, group[0].corrections)
  }

  @add("")
}

fn Page.add_table(edit self, records: [Record], positions: [Size]) {
  rows = positions.map(position => {
    record = records[position]
    row: List<Text> = [
      record.id,
      "line {record.line}",
      record.date,
      record.place,
      record.number,
      record.locality,
    ]
    row
  })

  for line in unicode.format_table(rows, []).lines() { @add("  | {line.trim_end()}") }
}

fn Page.add_corrections(edit self, records: [Record], who: Str, found: [Correction]) {
  if found.is_empty() { @add("  No common slip would make {who} fit.") }
  for correction in found {
    if correction.is_borne_out() {
      @add("  {who} would fit with {wording.change(correction)}.")
      @add("      before: {wording.neighbor(records, correction.entry, correction.before)}")
      @add("      after:  {wording.neighbor(records, correction.entry, correction.after)}")
    } else {
      @add("  Nothing rules out {wording.change(correction)} for {who}, but no record is near it.")
    }
  }
}

fn Page.add_flaws(edit self, records: [Record], sections: [Section], flawed: [Size]) {
  if flawed.is_empty() { return }
  @add_heading("Cells that couldn't be used")
  repairs = Map.of_pairs(
    sections.flat_map(section => section.repairs.map((position, found) => (position, found)))
  )
  for position in flawed {
    record = records[position]
    @add("Needs a look: {name(record)}")
    @add_table(records, [record.position])
    for field in Field.all {
      if record.flaw(field) is some(flaw) { @add("  {flaw}") }
    }

    if repairs.get(record.position) is some(found) and not found.is_empty() {
      @add_corrections(records, name(record), found)
    }

    @add("")
  }
}
