// Checks a whole catalog, and lays out what was found for a person to read.
import printf
import unicode
import ./catalog { Catalog, Field, Record }
import ./conflicts { Entry }
import ./corrections { Correction }
import ./dates { Span }
import ./findings { Finding, group_alike, split_by_gaps }
import ./periods { Period, Periods }
import ./restarts
import ./selection
import ./speeds { Speeds }
import ./ticks { Notice }
import ./wording { Reason, name, names }
import ./reviews

// More of one collector's records than this may be the work of a restart that the guess missed.
const few_records = 10

// It counts records, and not findings.
pub type Report {
  pub readonly text: Text = "",
  blamed: Int = 0,
  in_doubt: Int = 0,
  flawed: Int = 0,
  left_out: List<Size> = [],           // The records that would be counted but for their ticks
  restarts: List<Text> = [],           // The collectors whose field numbers were ignored
  odd_numbers: List<Size> = [],        // The records without their collector's usual prefix
  alone: Set<Size> = Set(),            // The records with no other dated one or period to go by
  shortened: Map<Size, Span> = Map(),  // The days left to each date that the periods shorten
}

pub fn Report.is_clean(self) -> Bool {
  @blamed == 0 and @in_doubt == 0 and @flawed == 0 and @restarts.is_empty()
}

pub fn check(speeds: Speeds, specimens: Catalog, worked: Periods? = none) -> Report {
  var report = Report {}, repairs = Map<Size, List<Correction>>()
  for collector in specimens.collectors.sorted_by(collector => unicode.name_key(collector.name)) {
    periods = worked?.of(collector) else []
    review = reviews.review(speeds, periods, specimens.records, collector)
    for entry in review.judgment.entries {
      if specimens.records[entry.record].entry()?.days != entry.days {
        report.shortened[entry.record] = entry.days
      }
    }

    for finding in review.findings { report.count(specimens.ticked, finding) }
    notices = review.findings.filter_map(finding => ticks.notice_for(specimens.ticked, finding))
    if review.restart is not none or not notices.is_empty() { report.add_heading(collector.name) }

    if review.restart is some(examples) {
      report.add_restart(collector.name, names(specimens.records, examples))
    } else if may_hide_restart(speeds, specimens, review, notices) {
      report.add(
        "If this collector started the field numbers again, name each run of them in a series column."
      )
      report.add("")
    }

    for notice in notices {
      report.add_finding(speeds, periods, specimens.records, notice)
    }

    for position, found in ticks.unticked_repairs(specimens.ticked, review.repairs) {
      repairs[position] = found
    }

    if review.restart is none {
      as_typed = selection.as_typed(specimens.records, collector)
      report.odd_numbers.append(without_usual_prefix(specimens.records, as_typed))
    }

    if periods.is_empty() and review.judgment.entries is [only] { report.alone.add(only.record) }
  }

  report.add_flaws(specimens.records, repairs)
  report.add_summary(speeds, specimens, worked)
  report
}

// Whether findings that the guess took for slips could come from a restart after all.
fn may_hide_restart(
  speeds: Speeds,
  specimens: Catalog,
  review: reviews.Review,
  notices: [Notice],
) -> Bool {
  records = specimens.records
  implicated = review.findings.flat_map(finding => finding.implicated())
  implicated.count(position => not specimens.ticked.has(position)) > few_records
    and restarts.lacks_a_series(records, review.judgment.entries)
    and notices.any(notice => {
      reasons(speeds, records, notice).any(reason => reason.is_about_numbers)
    })
}

// Numbers are only compared within a prefix, and one such as 105-2 or 1,205 has its own by
// accident.
fn without_usual_prefix(records: [Record], entries: [Entry]) -> List<Size> {
  numbered = entries.filter(entry => entry.number is not none).map(entry => entry.record)
  groups = numbered.group_by(position => records[position].label.number?.prefix_key()).values()
  if groups.is_empty() { return [] }
  groups.sorted_by(group => -group.size)[1..].join([])
}

fn Report.count(edit self, ticked: Set<Size>, finding: Finding) {
  for position in finding.implicated() {
    if ticked.has(position) {
      @left_out.push(position)
    } else if finding is :doubt(_) {
      @in_doubt += 1
    } else {
      @blamed += 1
    }
  }
}

// The catalog's text may have control characters, which mustn't reach the terminal.
fn Report.add(edit self, line: Str) { @text.add("{printf.replace_control_chars(line)}\n") }

fn Report.add_heading(edit self, title: Str) {
  @add("== {title} ==")
  @add("")
}

fn Report.add_restart(edit self, collector: Str, examples: Str) {
  @restarts.push(collector)
  @add("So many field numbers are out of order that this collector probably started them again.")
  @add("See {examples}.")
  @add("Only travel was checked. To check the numbers, name each run of them in a series column.")
  @add("")
}

fn Report.add_finding(
  edit self,
  speeds: Speeds,
  periods: [Period],
  records: [Record],
  notice: Notice,
) {
  Notice { finding, shown, .. } = notice
  suspects = finding.suspects()
  match finding {
    :uncovered(_) | :blame(_) => @add("Probably wrong: {names(records, finding.implicated())}")
    :doubt(_) => {
      which = if shown.size == 2 { "Either" } else { "Any of these" }
      @add("{which} could be wrong: {names(records, shown.keys(), "or")}")
    }
  }

  @add_table(records, shown.keys())
  for position in shown {
    if @shortened.get(position) is some(days) {
      @add("  {wording.shortened(records[position], days)}")
    }
  }

  if finding is :uncovered(_) {
    @add("  {wording.uncovered(periods, records, suspects[0].entry)}")
  }

  for reason in reasons(speeds, records, notice) { @add("  {reason.text}") }
  for group in group_alike(suspects).flat_map(alike => split_by_gaps(alike)) {
    who = names(records, group.map(suspect => suspect.entry.record))
    @add_corrections(records, who, group[0].corrections)
  }

  @add("")
}

fn Report.add_table(edit self, records: [Record], positions: [Size]) {
  rows = positions.map(position => {
    record = records[position]
    row: List<Text> = [
      record.id,
      "line {record.line}",
      record.date,
      record.place,
      record.number,
      record.locality,
    ]
    row
  })

  for line in unicode.format_table(rows, []).lines() { @add("  | {line.trim_end()}") }
}

// When two records rule each other out altogether, it's only said once.
fn reasons(speeds: Speeds, records: [Record], notice: Notice) -> List<Reason> {
  var given = List<Reason>(), explained = Set<(Size, Size)>()
  for group in group_alike(notice.finding.suspects()) + group_alike(notice.reasons_only) {
    subject = group[0].entry
    for objection in group[0].cited {
      if explained.has((objection.witness.record, subject.record)) { continue }
      if objection.days == subject.days {
        explained.add((subject.record, objection.witness.record))
      }

      given.push(wording.reason(speeds, records, subject, objection))
    }
  }

  given
}

fn Report.add_corrections(edit self, records: [Record], who: Str, found: [Correction]) {
  if found.is_empty() { @add("  No common slip would make {who} fit.") }
  for correction in found {
    if correction.is_borne_out() {
      @add("  {who} would fit with {wording.change(correction)}.")
      @add("      before: {wording.neighbor(records, correction.entry, correction.before)}")
      @add("      after:  {wording.neighbor(records, correction.entry, correction.after)}")
    } else {
      @add("  Nothing rules out {wording.change(correction)} for {who}, but no record is near it.")
    }
  }
}

fn Report.add_flaws(edit self, records: [Record], repairs: Map<Size, List<Correction>>) {
  for record in records {
    if not record.is_flawed() { continue }
    if @flawed == 0 { @add_heading("Cells that couldn't be used") }
    @flawed += 1
    @add("Needs a look: {name(record)}")
    @add_table(records, [record.position])
    for field in Field.all {
      if record.flaw(field) is some(flaw) { @add("  {flaw}") }
    }

    if repairs.get(record.position) is some(found) and not found.is_empty() {
      @add_corrections(records, name(record), found)
    }

    @add("")
  }
}

fn Report.add_summary(edit self, speeds: Speeds, specimens: Catalog, worked: Periods?) {
  records = specimens.records
  credited = Set.of(specimens.collectors.flat_map(collector => collector.records))
  var no_collector = List<Size>(), no_date = List<Size>(), no_place = List<Size>()
  var no_other = List<Size>(), no_speed = List<Size>()
  for record in records {
    match record.entry() {
      _ if not credited.has(record.position) => no_collector.push(record.position)
      none => no_date.push(record.position)
      some(_) if @alone.has(record.position) => no_other.push(record.position)
      some(entry) if entry.place is none => no_place.push(record.position)
      some(entry) if not speeds.covers(@shortened.get(record.position) else entry.days) =>
        no_speed.push(record.position)
      some(_) => {}
    }
  }

  size = records.size.with_noun("record", "records")
  people = specimens.collectors.size.with_noun("collector", "collectors")
  counts = "{@blamed.with_commas()} probably wrong, {@in_doubt.with_commas()} in doubt"
  @add("{size} by {people}: {counts}, {@flawed.with_commas()} with unusable cells.")
  @add_note(records, "Checked against the label, so left out", @left_out.sorted())
  @add_note(records, "Not checked, with no collector", no_collector)
  @add_note(records, "Not checked, with no date", no_date)
  @add_note(records, "Not checked, with no other dated record by the collector", no_other)
  @add_note(records, "Travel not checked, with no coordinates", no_place)
  @add_note(records, "Travel not fully checked, with no speed for the date", no_speed)
  if worked is some(given) { @add_period_notes(specimens, given) }
  @add_note(
    records,
    "Field number only compared with those that have its prefix",
    @odd_numbers.sorted(),
  )
  broken = records.filter(record => record.has_line_break).map(record => record.position)
  @add_note(records, "Read from several lines, so look for a stray quote mark", broken)
  for (unread, used) in specimens.passed_over {
    @add("Column not read: {unread}, since {used} was read in its place.")
  }

  if not @restarts.is_empty() { @add("Field numbers not checked: {@restarts.join("; ")}.") }
}

fn Report.add_period_notes(edit self, specimens: Catalog, worked: Periods) {
  no_periods = specimens.collectors
    .filter(collector => worked.of(collector).is_empty())
    .flat_map(collector => collector.records)
    .filter(position => specimens.records[position].entry() is not none)
  @add_note(specimens.records, "No periods for the collector", no_periods.sorted())
  strays = worked.stray_lines(specimens.collectors)
  if not strays.is_empty() {
    @add("Periods for nobody in the catalog: {wording.lines(strays)}.")
  }
}

fn Report.add_note(edit self, records: [Record], note: Str, positions: [Size]) {
  if not positions.is_empty() { @add("{note}: {names(records, positions)}.") }
}
