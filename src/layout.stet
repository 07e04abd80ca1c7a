// Lays out what was found for a person to read. It decides nothing.
import printf
import unicode
import ./catalog { Field, Record }
import ./corrections { Correction }
import ./findings { group_alike, split_by_gaps }
import ./sections { Case, Section }
import ./ticks { Notice }
import ./wording { name, names }

const restart_hint =
  "If this collector started the field numbers again, name each run of them in a series column."

const restart_found =
  "So many field numbers are out of order that this collector probably started them again."

const restart_advice =
  "Only travel was checked. To check the numbers, name each run of them in a series column."

type Page { text: Text = "" }

// `flawed` has the records with unusable cells, and `ending` has the last lines.
pub fn text_of(records: [Record], sections: [Section], flawed: [Size], ending: [Text]) -> Text {
  var page = Page {}
  for section in sections { page.add_section(records, section) }
  page.add_flaws(records, sections, flawed)
  for line in ending { page.add(line) }
  page.text
}

// The catalog's text may have control characters, which mustn't reach the terminal.
fn Page.add(edit self, line: Str) { @text.add("{printf.replace_control_chars(line)}\n") }

fn Page.add_heading(edit self, title: Str) {
  @add("== {title} ==")
  @add("")
}

fn Page.add_section(edit self, records: [Record], section: Section) {
  if section.is_empty() { return }
  @add_heading(section.collector.name)
  match section.numbering {
    :checked => {}
    :may_have_restarted => {
      @add(restart_hint)
      @add("")
    }
    :restarted(examples) => {
      @add(restart_found)
      @add("See {names(records, examples)}.")
      @add(restart_advice)
      @add("")
    }
  }

  for case in section.cases { @add_case(records, section, case) }
}

fn Page.add_case(edit self, records: [Record], section: Section, case: Case) {
  Notice { finding, shown, .. } = case.notice
  suspects = finding.suspects()
  match finding {
    :uncovered(_) | :blame(_) => @add("Probably wrong: {names(records, finding.implicated())}")
    :doubt(_) => {
      which = if shown.size == 2 { "Either" } else { "Any of these" }
      @add("{which} could be wrong: {names(records, shown.keys(), "or")}")
    }
  }

  @add_table(records, shown.keys())
  for position in shown {
    if section.shortened.get(position) is some(days) {
      @add("  {wording.shortened(records[position], days)}")
    }
  }

  if finding is :uncovered(_) {
    @add("  {wording.uncovered(section.periods, records, suspects[0].entry)}")
  }

  for reason in case.reasons { @add("  {reason.text}") }
  for group in group_alike(suspects).flat_map(alike => split_by_gaps(alike)) {
    who = names(records, group.map(suspect => suspect.entry.record))
    @add_corrections(records, who, group[0].corrections)
  }

  @add("")
}

fn Page.add_table(edit self, records: [Record], positions: [Size]) {
  rows = positions.map(position => {
    record = records[position]
    row: List<Text> = [
      record.id,
      "line {record.line}",
      record.date,
      record.place,
      record.number,
      record.locality,
    ]
    row
  })

  for line in unicode.format_table(rows, []).lines() { @add("  | {line.trim_end()}") }
}

fn Page.add_corrections(edit self, records: [Record], who: Str, found: [Correction]) {
  if found.is_empty() { @add("  No common slip would make {who} fit.") }
  for correction in found {
    if correction.is_borne_out() {
      @add("  {who} would fit with {wording.change(correction)}.")
      @add("      before: {wording.neighbor(records, correction.entry, correction.before)}")
      @add("      after:  {wording.neighbor(records, correction.entry, correction.after)}")
    } else {
      @add("  Nothing rules out {wording.change(correction)} for {who}, but no record is near it.")
    }
  }
}

fn Page.add_flaws(edit self, records: [Record], sections: [Section], flawed: [Size]) {
  if flawed.is_empty() { return }
  @add_heading("Cells that couldn't be used")
  var repairs = Map<Size, [Correction]>()
  for section in sections {
    for position, found in section.repairs { repairs[position] = found }
  }

  for position in flawed {
    record = records[position]
    @add("Needs a look: {name(record)}")
    @add_table(records, [record.position])
    for field in Field.all {
      if record.flaw(field) is some(flaw) { @add("  {flaw}") }
    }

    if repairs.get(record.position) is some(found) and not found.is_empty() {
      @add_corrections(records, name(record), found)
    }

    @add("")
  }
}
